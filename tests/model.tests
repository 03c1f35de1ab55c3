// Compares the package with one plain list of entries, which is searched from the start for every
// decision. The model follows the rules in README.md, and shares no code with the package.

import fairmap { FairMap, PinsOverShare, Refusal, Usage }
import random

data Row { owner: Int, key: Int, value: Int, weight: Int, importance: Int, is_pinned: Bool }
data Terms { owner: Int, share: Size, guarantee: Size }

// Both lists are kept with the oldest first.
data Model { budget: Int, terms: List<Terms> = [], rows: List<Row> = [] }

fn held_by(rows: [Row], owner: Int) -> Int {
  rows.filter(row => row.owner == owner).sum(row => row.weight)
}

fn pinned_by(rows: [Row], owner: Int) -> Int { held_by(rows.filter(row => row.is_pinned), owner) }

// Returns what's evicted to make room for `new`.
fn Model.insert(edit self, new: Row) -> List<Row> fails Refusal {
  mine = @terms.first_where(terms => terms.owner == new.owner) else fail :unknown_owner
  if new.weight < 1 { fail :weight_not_positive }
  if new.weight > @budget { fail :heavier_than_budget }
  if mine.guarantee > 0 and new.weight > mine.share { fail :heavier_than_share }

  was_pinned = @row(new.owner, new.key)?.is_pinned else false
  var rows = @rows.filter(row => (row.owner, row.key) != (new.owner, new.key))
  is_heavier = new.weight > (@row(new.owner, new.key)?.weight else 0)
  if was_pinned and is_heavier and pinned_by(rows, new.owner) + new.weight > mine.share {
    fail :pins_over_share
  }

  var evicted = List<Row>()
  while rows.sum(row => row.weight) + new.weight > @budget {
    victim = next_victim(rows, @terms, mine, held_by(rows, new.owner) + new.weight)
    rows.retain(row => row != victim)
    evicted.push(victim)
  }

  @rows = rows + [Row { ..new, is_pinned: was_pinned }]
  evicted
}

fn next_victim(rows: [Row], owners: [Terms], mine: Terms, wanted: Int) -> Row fails Refusal {
  // Each owner offers one row. The lowest key goes first, and of equal keys, the earliest offer.
  var offers = List<((Bool, Int, Bool), Row)>(), is_any_withheld = false
  rows_by_owner = rows.group_by(row => row.owner)
  for terms in owners {
    owned = rows_by_owner.get(terms.owner) else continue
    is_mine = terms.owner == mine.owner
    held = if is_mine { wanted } else { held_by(owned, terms.owner) }
    free_to_go = owned.filter(row => {
      not row.is_pinned and (is_mine or held - row.weight >= terms.guarantee)
    })

    row = free_to_go.min_by(each => each.importance) else continue
    if not is_mine and wanted > mine.share and held - terms.share <= wanted - mine.share {
      is_any_withheld = true
      continue
    }

    is_last_resort = is_mine and wanted <= mine.guarantee
    offers.push(((is_last_resort, terms.share - held, not is_mine), row))
  }

  if offers.min_by(offer => offer.0) is some(offer) { return offer.1 }
  fail if is_any_withheld { Refusal.over_share } else { Refusal.protected }
}

fn Model.row(self, owner: Int, key: Int) -> edit Row? {
  @rows.first_where(row => row.owner == owner and row.key == key)
}

fn Model.pin(edit self, owner: Int, key: Int) -> Bool fails PinsOverShare {
  mine = @terms.first_where(terms => terms.owner == owner) else return false
  pinned = pinned_by(@rows, owner)
  edit row = @row(owner, key) else return false
  if not row.is_pinned and pinned + row.weight > mine.share { fail PinsOverShare {} }
  row.is_pinned = true
  true
}

fn Model.set_owner(edit self, new: Terms) -> Bool {
  others = @terms.filter(terms => terms.owner != new.owner).sum(terms => terms.guarantee)
  if new.guarantee > new.share or others + new.guarantee > @budget { return false }
  if @terms.find_where(terms => terms.owner == new.owner) is some(at) {
    @terms[at] = new
  } else {
    @terms.push(new)
  }

  true
}

// The model knows each owner, key and value as a number, whatever its type is in the map.
trait Numbered: Owned {
  numbered(number: Int) -> Self
  number(self) -> Int
}

Int is Numbered {
  fn numbered(number: Int) -> Int { number }
  fn number(self) -> Int { self }
}

Text is Numbered {
  fn numbered(number: Int) -> Text {
    if number == 0 { "" } else { "№{number}" }
  }

  fn number(self) -> Int {
    if self == "" { return 0 }
    @trim_prefix("№").to_int() else panic("the test didn't make this text")
  }
}

data Page { book: Text, leaf: Int }

Page is Numbered {
  fn numbered(number: Int) -> Page { Page { book: Text.numbered(number / 3), leaf: number % 3 } }
  fn number(self) -> Int { @book.number() * 3 + @leaf }
}

unique type Ticket { code: Text }

Ticket is Numbered {
  fn numbered(number: Int) -> Ticket { Ticket { code: Text.numbered(number) } }
  fn number(self) -> Int { @code.number() }
}

fn as_row<V: Numbered>(owner: Int, key: Int, entry: fairmap.Entry<V>) -> Row {
  Row {
    owner,
    key,
    value: entry.value.number(),
    weight: entry.weight,
    importance: entry.importance,
    is_pinned: entry.is_pinned,
  }
}

// A map and its model. Each method makes a call on both, and compares their answers.
type Pair<Owner: Numbered + Key + Copy, K: Numbered + Key + Copy, V: Numbered> {
  map: FairMap<Owner, K, V>,
  model: Model,
  evictions: Int = 0,
}

fn Pair.new(budget: Size) -> Pair<Owner, K, V> {
  Pair { map: FairMap.new(budget), model: Model { budget } }
}

fn Pair.insert(edit self, new: Row) {
  (owner, key) = (Owner.numbered(new.owner), K.numbered(new.key))
  earlier = copy @model.row(new.owner, new.key)
  expected = @model.insert(new) catch reason {
    expect @map.would_evict(owner, key, new.weight) fails previewed and previewed == reason
    outcome = @map.insert(owner, key, V.numbered(new.value), new.weight, new.importance)
    expect outcome is :refused(given, value) and given == reason and value.number() == new.value
    return
  }

  preview = @map.would_evict(owner, key, new.weight)
  expect preview.map(each => (each.0.number(), each.1.number()))
    == expected.map(row => (row.owner, row.key))
  outcome = @map.insert(owner, key, V.numbered(new.value), new.weight, new.importance)
  :stored(evicted, replaced) = outcome else panic("the model stored an entry that the map refused")
  expect evicted.map(gone => as_row(gone.owner.number(), gone.key.number(), gone.entry)) == expected
  expect replaced.map(entry => as_row(new.owner, new.key, entry)) == earlier
  @evictions += evicted.size
}

fn Pair.pin(edit self, owner: Int, key: Int) {
  (map_owner, map_key) = (Owner.numbered(owner), K.numbered(key))
  is_there = @model.pin(owner, key) catch _ {
    expect @map.pin(map_owner, map_key) fails PinsOverShare {}
    return
  }

  expect @map.pin(map_owner, map_key) == is_there
}

fn Pair.set_owner(edit self, terms: Terms) {
  owner = Owner.numbered(terms.owner)
  if @model.set_owner(terms) {
    @map.set_owner(owner, terms.share, terms.guarantee)
  } else {
    expect @map.set_owner(owner, terms.share, terms.guarantee) fails _
  }
}

fn Pair.remove_owner(edit self, owner: Int) {
  rows = @model.rows.filter(row => row.owner == owner)
  entries = @map.remove_owner(Owner.numbered(owner)) else Map()
  expect entries.size == rows.size
  expect entries.all((key, entry) => rows.has(as_row(owner, key.number(), entry)))
  @model.terms.retain(terms => terms.owner != owner)
  @model.rows.retain(row => row.owner != owner)
}

fn Pair.expect_same(self) {
  expect @map.used == @model.rows.sum(row => row.weight)
  expect @map.guaranteed == @model.terms.sum(terms => terms.guarantee)
  expect @map.owners().map(owner => owner.number()).sorted()
    == @model.terms.map(terms => terms.owner).sorted()
  for terms in @model.terms {
    (owner, used) = (Owner.numbered(terms.owner), held_by(@model.rows, terms.owner))
    pinned = pinned_by(@model.rows, terms.owner)
    expect @map.usage(owner)
      == Usage { share: terms.share, guarantee: terms.guarantee, used, pinned }
    keys = @model.rows.filter(row => row.owner == terms.owner).map(row => row.key)
    expect @map.keys(owner).map(found => found.map(key => key.number()).sorted()) == keys.sorted()
  }

  for row in @model.rows {
    (owner, key) = (Owner.numbered(row.owner), K.numbered(row.key))
    expect @map.get(owner, key) is some(value) and value.number() == row.value
    expect @map.entry(owner, key) is some(entry) and as_row(row.owner, row.key, entry) == row
  }
}

// The ranges that a run draws its calls from. `keys` is for each owner.
data Scale { owners: Int, keys: Int, largest_share: Int, heaviest: Int, importances: List<Int> }

// Only an owner with no guarantee may store an entry that's heavier than its share. Without enough
// of those, a map with small shares would never fill.
fn random_terms(edit rng: random.Rng, owner: Int, scale: Scale) -> Terms {
  share = rng.below(scale.largest_share + 1)
  Terms { owner, share, guarantee: if rng.below(3) == 0 { 0 } else { rng.below(share + 2) } }
}

fn Pair.add_owners(edit self, edit rng: random.Rng, scale: Scale) {
  for owner in 0..scale.owners { @set_owner(random_terms(edit rng, owner, scale)) }
}

// The calls are drawn here, and not generated as a list, so that the map is full for most of a run.
fn Pair.make_random_call(edit self, edit rng: random.Rng, scale: Scale, value: Int) {
  (owner, key) = (rng.below(scale.owners), rng.below(scale.keys))
  (map_owner, map_key) = (Owner.numbered(owner), K.numbered(key))
  importance = scale.importances[rng.below(scale.importances.size)]
  is_there = @model.row(owner, key) is not none
  match rng.below(40) {
    // An owner with many keys is removed less often, so that it has time to use them.
    0 => if key < 8 { @remove_owner(owner) }
    1..=4 => @set_owner(random_terms(edit rng, owner, scale))
    5..=6 => {
      expect @map.remove(map_owner, map_key).map(entry => as_row(owner, key, entry))
        == @model.row(owner, key)
      @model.rows.retain(row => (row.owner, row.key) != (owner, key))
    }
    7..=10 => @pin(owner, key)
    11..=13 => {
      outcome = @map.unpin(map_owner, map_key)
      expect if is_there { outcome is :unpinned } else { outcome is :no_such_entry }
      if edit @model.row(owner, key) is some(row) { row.is_pinned = false }
    }
    14..=15 => {
      expect @map.set_importance(map_owner, map_key, importance) == is_there
      if edit @model.row(owner, key) is some(row) { row.importance = importance }
    }
    16 => {
      if edit @map.get(map_owner, map_key) is some(stored) { stored = V.numbered(value) }
      if edit @model.row(owner, key) is some(row) { row.value = value }
    }
    else => {
      weight = rng.below(scale.heaviest + 1)
      @insert(Row { owner, key, value, weight, importance, is_pinned: false })
    }
  }
}

// In a small map, ties and exact fits are common.
fn compare_small<Owner: Numbered + Key + Copy, K: Numbered + Key + Copy, V: Numbered>(seed: u32) {
  var rng = random.new(seed)
  (budget, owners, heaviest) = (rng.below(40), 1 + rng.below(6), 1 + rng.below(12))
  scale = Scale {
    owners,
    keys: 8,
    largest_share: budget / 2 + 1,
    heaviest,
    importances: [-1, 0, 1],
  }

  var pair = Pair<Owner, K, V>.new(budget)
  pair.add_owners(edit rng, scale)
  for value in 0..120 {
    pair.make_random_call(edit rng, scale, value)
    pair.expect_same()
  }
}

test "it does what the model does" (seed: u32) { compare_small<Int, Int, Int>(seed) }

test "it does so with text owners, record keys and values that can't be copied" (seed: u32) {
  compare_small<Text, Page, Ticket>(seed)
}

// Compares every answer, but the whole contents only now and then, since that's slow. It goes on
// until enough has been evicted, so no run can pass without filling the map.
fn compare_large(seed: u32, budget: Size, scale: Scale, evictions: Int) {
  var rng = random.new(seed), pair = Pair<Text, Page, Ticket>.new(budget), calls = 0
  pair.add_owners(edit rng, scale)
  while pair.evictions < evictions {
    pair.make_random_call(edit rng, scale, calls)
    calls += 1
    if calls % 500 == 0 { pair.expect_same() }
  }

  pair.expect_same()
}

test "it does so with the largest budget, and extreme weights and importances" (seed: u32) {
  budget = Size.largest()
  scale = Scale {
    owners: 12,
    keys: 8,
    largest_share: budget / each(2, 12),
    heaviest: budget / each(1, 10),
    importances: [Int.min_value(), -1, 0, Int.max_value()],
  }

  compare_large(seed, budget, scale, evictions: 30)
}

test "it does so when each owner has hundreds of entries" (seed: u32) {
  importances = List.filled_by(50, n => n)
  scale = Scale { owners: 3, keys: 1000, largest_share: 3000, heaviest: 20, importances }
  compare_large(seed, budget: 6000, scale, evictions: 200)
}

// The ranking of owners is kept in blocks of up to 512, so this needs more than one.
test "it does so with 3,000 owners" {
  set_time_limit(120s)
  scale = Scale { owners: 3000, keys: 3, largest_share: 4, heaviest: 5, importances: [0, 1] }
  compare_large(seed: 1, budget: 12_000, scale, evictions: 400)
}
