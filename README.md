# transplant
Copying a project from one installation to another goes wrong when their identifiers overlap, since project 1 here isn't project 1 there. This package works out how to make that copy. It reuses the records that are already there, gives the rest fresh identifiers, and rewrites every link between them. It reads and writes nothing itself, but returns a *plan* for you to carry out.

Add it to a Stet program with `stet add DIR my/transplant`, where DIR is this folder.

The first four sections are all that a simple import needs. The last says [what's proved and what's only tested](#whats-proved).

## A first import
You give `transplant.plan` four things:
- The *bundle* is the records to copy. They come from the *source*.
- The *destination* is the records that the other installation already has.
- The *supply* is identifiers that the destination doesn't use.
- The *natural keys* say when two records are the same thing, such as two users with one email address.

This program copies a project, its task and the task's owner into a database that already has that user:

```stet
import my/transplant { NaturalKey, Record }

fn main() {
  bundle = [
    Record("project", 1).with_field("name", "Apollo").with_optional_link("pinned", 2),
    Record("task", 2).with_field("title", "Fuel").with_link("project", 1).with_link("owner", 3),
    Record("user", 3).with_field("email", "ann@example.com"),
  ]

  keys = [
    NaturalKey { kind: "user", fields: ["email"] },
    NaturalKey { kind: "project", fields: ["name"] },
    NaturalKey { kind: "task", fields: ["title"], parents: ["project"] },
  ]

  // This Map stands for the destination's database.
  var database = Map<Int, Record<Int>>()
  database[1] = Record("user", 1).with_field("email", "ann@example.com")

  plan = transplant.plan(bundle, database.values(), [50, 51, 52], keys)
  for clear in plan.clears { _ = database[clear.id].links.swap_remove(clear.name) }
  for insert in plan.inserts { database[insert.record.id] = insert.record }
  for update in plan.updates { database[update.id].links[update.name] = update.link }

  for id, record in database {
    Console.print("{record.kind} {id}")
    for name, link in record.links { Console.print("  {name} is {link.target}") }
  }
}
```

It prints:

```text
user 1
project 50
  pinned is 51
task 51
  project is 50
  owner is 1
```

Ann is *reused*, because the destination has a user with her key. The project and the task are *new*. They link to each other, so the project's optional link is *postponed*: the project is inserted without it, and an update sets it once the task exists. Importing the same bundle again would change nothing, as demo/main.stet shows.

**Read the destination and carry out the plan in one transaction,** since a plan is only right for the records that it was made from. If you have no transactions, see [Finishing a plan that was cut short](#finishing-a-plan-that-was-cut-short).

## If each table has its own numbers
An identifier must be unique on its side, across all kinds of record. Most databases number each table apart, so use pairs such as `("task", 7)`, and call `plan_with`. In place of a list, it takes a function that gives the next identifier for a kind:

```stet
import my/transplant { NaturalKey, Record }

type Id = (Text, Int)

// The type has to be named. In `Record("project", ("project", 1))`, the pair would hold a borrowed
// Str and not a Text, which doesn't compile.
fn row(kind: Str, number: Int) -> Record<Id> { Record(kind, (kind, number)) }

fn main() {
  bundle = [
    row("project", 1).with_field("name", "Apollo"),
    row("task", 1).with_field("title", "Fuel").with_link("project", ("project", 1)),
  ]

  keys = [
    NaturalKey { kind: "project", fields: ["name"] },
    NaturalKey { kind: "task", fields: ["title"], parents: ["project"] },
  ]

  // These Maps stand for the destination's tables and their sequences.
  var database = Map<Id, Record<Id>>()
  database[("project", 1)] = row("project", 1).with_field("name", "Gemini")
  var last_used = Map<Text, Int>.of_pairs([("project", 1), ("task", 0)])

  plan = transplant.plan_with(bundle, database.values(), kind => {
    last_used.increment(kind)
    (kind, last_used[kind])
  }, keys)

  for clear in plan.clears { _ = database[clear.id].links.swap_remove(clear.name) }
  for insert in plan.inserts { database[insert.record.id] = insert.record }
  for update in plan.updates { database[update.id].links[update.name] = update.link }

  for (kind, number), record in database {
    Console.print("{kind} {number}")
    for name, link in record.links { Console.print("  {name} is {link.target.1}") }
  }
}
```

It prints:

```text
project 1
project 2
task 1
  project is 2
```

**If an identifier names its table, always call `plan_with`.** `plan` hands out its list from the front, whatever the records' kinds. It could give `("task", 5)` to a project, and you'd insert a second project 5. So `plan` only compiles for integers, Texts, UUIDs and distinct types over them. If any value of your own type will do for any record, say so with `MyId is transplant.SuitsAnyKind`. The package never looks inside a Text, so for one such as `"task-5"`, it's up to you to call `plan_with`.

## Records and keys
A record has a kind, an identifier, text fields and named links. An identifier can be a number, a text or any other Map key.
- Only links are rewritten, so don't keep a reference in a field. For a list of links, use a record for each, as a join table does.
- `with_link` sets a link that the record can't be inserted without, and `with_optional_link` sets one that can wait. A second link of one name silently replaces the first.
- Pass all of the destination's records, or the package can't see a match or a collision. Of their fields, it reads only those in keys.

A kind has at most one natural key. That names the fields that identify a record, and the links to its *parents*, as a task is known by its title within its project.
- A parent that may be absent, such as a top-level folder's, goes in `optional_parents`.
- Fields are compared exactly, so normalize their case first if it shouldn't matter.
- A record whose kind has no key is created anew by each import, unless you [say which record it is](#deciding-which-record-is-which).
- **A misspelled key isn't always refused.** A key may name a kind or an optional parent that no record has. A slip there can duplicate records, or match them under the wrong parent.
- **A destination record that lacks a part of its key matches nothing, and isn't refused,** since it may rightly lack it. So check how you read them. If the destination's Ann has the field `Name`, and the key says `name`, a second Ann is inserted.

## The plan
A plan has three lists, and you carry out all of them in this order. It also has a map.

| Part | What it is |
|-|-|
| `plan.clears` | Links to remove, each by its record's `kind` and `id` at the destination, and its `name`. There are none unless you ask to [overwrite](#link-conflicts). |
| `plan.inserts` | The new records, in the order to insert them, each with its old identifier as `source`. |
| `plan.updates` | Links to set afterward: those that were postponed, those that a reused record lacks, and those that you overwrite. |
| `plan.ids` | A map from each identifier of the source to the destination's. |

A reused record keeps the destination's fields, and gains the bundle's links that it lacks. Links from the two sides may form a loop together. If Ann's boss is Bob at the destination, and Bob's is Ann in the bundle, both links are kept.

An import that can't go ahead, as when a key matches several records, fails with a [`Problem`](#why-an-import-is-refused) that prints as a message.

## Deciding which record is which
Where keys can't tell, you can. `plan` and `plan_with` take `Decisions`, which are of two sorts:
- A *pairing* says that an identifier of the source is a given destination record. That identifier is then *paired*, and the destination record is *taken*. It's reused like any other.
- Calling a record *new* says to insert it whatever its key matches, in each import in which you say so.

A record that's neither paired nor called new is *undecided*. Only those are matched by their keys, and only with *untaken* records, which are in no pairing. So a decided record needs no key, and its undecided children are matched under whatever it became.

```stet
var decisions = Decisions<Int> {}
decisions.pairings[1] = 8
decisions.new.add(2)
plan = transplant.plan(bundle, destination, supply, keys, decisions: decisions)
```

The order of your decisions never changes a plan or a list. `pairings` is a Map, so setting an identifier again replaces its pairing. Two records can't be paired with the same one.

**To find what needs deciding,** call `transplant.questions(bundle, destination, keys, decisions)`. An answer can raise questions about the record's children, so ask until there are none, as the program in demo/decide.stet does.

It lists every undecided record whose key matches several untaken records, or is also another undecided record's. They come in the bundle's order. Each has its untaken `matches` in the destination's order, which for a shared key may be one or none. A record waits, unlisted, while a parent in its key, other than itself, is listed or waiting. So the list is empty exactly when no key is duplicate or ambiguous.

Asking is refused, as planning is, for a bad decision, a duplicate identifier, a dangling link, several keys for a kind, an incomplete key or a key loop. It ignores link conflicts and required loops, so planning may still stop for those.

**You may pair an identifier that the bundle lacks,** to import tasks without their project or users. Links to it lead to its destination record, in keys too, and are never postponed. That record is in `plan.ids`, is taken even if nothing links to it, and gets no clear or update. The package doesn't know such an identifier's kind, so it can't refuse a pairing with the wrong kind.

**Decisions can leave two records with one key.** That happens if you call a record new when its key matches, or if its only match is taken, or if a paired record gains, changes or loses a link in its key. A unique index may then refuse the plan, and a later import without those pairings may stop with `ambiguous_key`.

## Importing again
Keep `plan.ids`, and hand it back as the next import's `pairings`. This *kept map* finds records that have no key, or that were renamed. First take out any that you now call new, or the import is refused.

**Drop a pairing as soon as its record is deleted on either side,** before its identifier or its key is used again. The package can't tell an identifier that's used again from a record that was renamed, so it obeys the pairing.
- If the source deletes project 1, "Apollo", and gives 1 to "Payroll", then Payroll is never created, and its tasks go into Apollo, with no warning.
- The same happens if the destination gives a deleted record's identifier to another.
- If the source makes Apollo again as project 2, the old pairing still takes its match, and a second Apollo is inserted.

## Link conflicts
An import stops with `link_conflict` in two cases:
- A reused record's link leads to one record in the bundle, and to another at the destination.
- A paired record has moved to the top level. That is, the bundle's record lacks a link in its key's `optional_parents`, and its destination record has that link, wherever it leads.

To let the destination win, pair the record and leave it out of the bundle, which keeps its links unchanged. To let the bundle win, pass `on_conflict: :overwrite`. The first sort of link is then listed in `plan.updates`, and the second in `plan.clears`. No other link is ever cleared, since a bundle may simply not carry it. **A program that asks to overwrite and skips the clears leaves moved records under their old parents.**

**Two records can share a key while a plan is carried out,** even if they don't at its end. Suppose that you overwrite to move a paired task, "Fuel", from Apollo to Gemini, and the bundle also has a new "Fuel" in Apollo. The insert comes before the update that makes the move. Until then Apollo has two tasks called "Fuel", which a unique index would refuse.

## Special cases
### A root may be its own parent
A link in a key that leads to its own record counts as "itself", on both sides. It equals another such link, but not an absent link or one to any other record. So two roots with the same name have the same key, and a root and its child of that name don't. A new root is inserted with the link if that's required, and otherwise gets it by an update.

### Keeping identifiers
To let new records keep their own identifiers, pass `keep_ids: true` to `plan` or `plan_with`. A new record then draws on the supply only if a destination record of any kind has its identifier, or links to it. Having the same identifier never makes two records the same one.

If the supply offers an identifier that a record keeps, the import stops with `id_in_use`. So move a sequence past the numbers of both sides first, which also keeps it from handing one out later.

### Which links are postponed
**A plan postpones no worse than your own order.** Call new records a *group* if each leads to every other, by links among new records. Suppose that the bundle lists each member of a group after the other members that it requires. Inserting them in that order would postpone each link to a later member. Of the links between the group's members, the plan postpones either fewer links in keys than that would, or as many of those and no more links in all. That holds for each such group, however the rest of the bundle is listed, so it helps to list records in the order that they were made.

The plan may do better than your order, but it doesn't look for the fewest. Where loops overlap and your order is poor or wouldn't work, far more links may be postponed than need be, even those in keys. Until such a link is set, a unique index may refuse its record.

### Finishing a plan that was cut short
Don't simply import again. A record that has no key, or is still waiting for a link in its key, would be inserted twice, along with all that's under it.

Save `plan.ids` before you carry out the first step. To finish, read the destination again, and import the same bundle with the same keys and options. Pair each identifier in the saved map whose record is there, and call the rest new:

```stet
var rest = Decisions<Int> {}
for source, id in saved_ids {
  if database.has(id) { rest.pairings[source] = id } else { rest.new.add(source) }
}

plan = transplant.plan(bundle, database.values(), unused_ids, keys, on_conflict, rest, keep_ids)
```

Wherever the first plan was cut short, carrying this one out leaves what the whole first plan would have, apart from the new records' identifiers. So keep this plan's `ids` in place of the first's.

Each clear, insert and update has to be made whole or not at all, and nothing else may change the destination meanwhile. If another record were given one of the first plan's identifiers, you'd pair with that stranger. The supply has to be unused, as always, so leave out the identifiers that were inserted.

### Time and memory
Time and memory grow about in proportion to the records, links and decisions, and to the answer when you ask for questions. Importing 500,000 records twice takes about 2 seconds and 1 GB, counting the records themselves (test/large.stet).

## Why an import is refused
| Problem | Why |
|-|-|
| `ambiguous_key` | A natural key matches several untaken destination records. |
| `link_conflict` | The two sides [disagree about a reused record's link](#link-conflicts), and you didn't ask to overwrite. |
| `required_loop` | New records form a loop with no optional link. |
| `key_loop` | Two or more undecided records are each other's ancestors, by the links in their keys. |
| `duplicate_key`, `incomplete_key` | Two of the bundle's undecided records have the same key, or one lacks a part of its key. |
| `several_keys` | A kind was given two keys. |
| `dangling_link` | A link leads out of the bundle. Pair its target, or include it, with a key so that it's reused. |
| `duplicate_in_bundle`, `duplicate_in_destination` | Two records have the same identifier. |
| `paired_with_missing` | A pairing names a record that the destination doesn't have, even if something there links to it. |
| `paired_across_kinds` | A record of the bundle is paired with one of another kind. |
| `paired_twice` | Two identifiers are paired with one record. |
| `paired_and_new`, `new_outside_bundle` | An identifier that you called new is also paired, or isn't in the bundle. |
| `out_of_ids`, `id_in_use` | The supply ran out, or offered an identifier that's in use, that a new record keeps, or that it had already offered. |

## What's proved
In short, it's proved that a plan keeps the bundle's links, causes no collision and can be carried out in order, that a good import is accepted, and that importing a fully keyed bundle again changes nothing. Which optional links are postponed, and which records a refusal or a question names, are only tested. The rest of this section gives the conditions.

The proofs cover `plan`, `plan_with` and `questions`, for any decisions and any supply, with or without `keep_ids`. They're for identifiers that are Ints, Texts or `(Text, Int)` pairs. Other types, such as UUIDs, run the same code, unproved. The exact terms are in rules.stet, starting from `is_right`.

**Every plan is right:**
- Each record of the bundle is either reused, or inserted once with its kind, its fields and its required links. Nothing else is inserted, and no two identifiers of the source become one record.
- Every decision is obeyed. `plan.ids` has every pairing and the bundle's records, and nothing else.
- A paired record outside the bundle gets no clear or update, and no link to a paired record is postponed.
- Records that were linked in the bundle are linked once the plan is carried out, paired ones outside the bundle included.
- Once the plan is carried out, each record of the bundle has exactly the optional parents in its key that the bundle gives it.
- The destination loses a link only if you ask to overwrite, and the bundle has that record, and either gives it a link of that name or its key names that optional parent.
- Each clear is listed once and has its record's kind. It removes an optional parent that a paired record has at the destination and lacks in the bundle.
- The plan sets no link that the bundle doesn't have. Each update has its record's kind, and sets a link that the record didn't have at the destination or in its insert.
- No insert links to a record that comes later, and only optional links are postponed.
- No new record's identifier, fresh or kept, collides with another's, with a destination record's, or with one that a destination record links to.
- With `keep_ids`, each new record keeps its identifier unless the destination has it or links to it.
- Each new record that doesn't keep its identifier takes one from the supply, and no other record does. `plan` hands out its list from the front, in the order of the inserts. `plan_with` asks once for each, by its kind.
- With pairs, `plan_with` gives no table a number twice, as long as each pair starts with its record's kind. That has to be so of the destination's pairs and the supply's, and with `keep_ids` of the bundle's too.
- An undecided record is reused exactly when an untaken destination record has its natural key, roots included, and there's no plan if several do.

**Keeping identifiers changes only the numbering.** If an import has a plan both with `keep_ids` and without, the two reuse the same records, insert the rest in the same order, and postpone the same links. A supply that's good for one may be refused for the other (proofs/keeping_ids.stet).

**A good import is accepted.** Planning is refused exactly when the import has one of the problems in the table above, or your supply fails. `plan_with` calls the supply only once everything else has passed. Every call ends, if the supply's calls do.

**Importing the same bundle again changes nothing,** if the first plan was carried out and nothing else has changed. The second import succeeds even with an empty supply, and has the same `ids` and no clears, inserts or updates (proofs/second_import.stet). That's proved in two cases:
- The second import's only decisions are the first plan's `ids`, as its pairings.
- Every kind in the bundle has a natural key, and both imports have the same pairings, if any, and call nothing new.

**A plan that's cut short can be finished** as shown above, wherever it stopped between two steps, if nothing else has changed. Only the supply can stop that import. Carrying it out leaves the same records, fields and links as the whole plan would have, apart from the new records' identifiers (proofs/cut_short.stet).

**The list of questions is empty exactly when no key is duplicate or ambiguous.** `questions` is refused exactly when the import has one of the problems that are named for it above. It doesn't panic unless memory runs out.

**Planning is only partly proved not to panic.** Its steps that check, match, sort and rewrite records don't, unless your supply panics or memory runs out. The code that joins those steps isn't covered. Nor is the code that chooses where to break loops, which panics beyond 2^30 records or links. Any plan that you do get follows the rules above.

### What's only tested
The rest is only tested, by examples, and against a slow model on generated imports of up to 50 records (tests/against_model.tests):
- A link is postponed only if it's on a loop, and a link in a key only if that loop has nothing but required links and key links.
- A group postpones no worse than your order of it, if that would work.
- A bundle that lists each record after all that it links to keeps its order. One that has a loop may be rearranged.
- No update is listed twice, and `keep_ids` doesn't change the order of the clears or the updates.
- `plan_with` asks in the order of the inserts.
- `questions` lists the right records with the right matches, in the right orders.
- The order of your decisions changes no plan or list.
- `with_field`, `with_link` and `with_optional_link` build the record that you asked for.
- The one line by which `plan_with` calls your supply passes on the kind and the answer unchanged. What's proved of that supply relies on this.
- A refusal gives the right `Problem`, and names the right records.
- The two whole programs on this page print what's shown (test/readme.sh).
- Imports of 500,000 records work (test/large*.stet). Those tests don't measure time or memory, so the figures above were taken by hand.
