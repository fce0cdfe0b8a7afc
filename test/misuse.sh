#!/bin/sh
# `plan` hands out its list whatever the records' kinds. So it has to refuse an identifier that can
# name a table, or a new project could get ("task", 5), and go in as a second project 5.

mkdir -p tmp
program=tmp/misuse.stet
trap 'rm -f "$program"' EXIT

# Checks a program that has these declarations, and makes this call for a project with this id.
check() {
  cat > "$program" <<END
import transplant { Record }
$1
fn main() {
  bundle = [Record<Id>("project", $2)]
  _ = transplant.$3
}
END
  stet check "$program" 2>&1
}

# The same program has to pass with `plan_with`, which shows that nothing else is wrong with it.
needs_plan_with() {
  said=$(check "$1" "$2" "plan_with(bundle, [], _ => $3)") || { echo "$said"; exit 1; }
  if said=$(check "$1" "$2" "plan(bundle, [], [$3])"); then
    echo "plan would give $3 to a project"
    exit 1
  fi
}

needs_plan_with 'type Id = (Text, Int)' '("project", 1)' '("task", 5)'
needs_plan_with 'type Id = project(Int) | task(Int)' 'Id.project(1)' 'Id.task(5)'
needs_plan_with 'data Id { kind: Text, number: Int }' \
  'Id { kind: "project", number: 1 }' 'Id { kind: "task", number: 5 }'
needs_plan_with 'type Id = distinct (Text, Int)' 'Id(("project", 1))' 'Id(("task", 5))'
