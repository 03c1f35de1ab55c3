// Compares the package with one plain list of entries, which is searched from the start for every
// decision. The model follows the rules in README.md, and shares no code with the package.

import fairmap { FairMap, LifetimeNotPositive, PinsOverShare, Refusal, Usage }
import random

data Row {
  owner: Int,
  key: Int,
  value: Int,
  weight: Int,
  importance: Int,
  is_pinned: Bool,
  deadline: Int? = none,
}

data Terms { owner: Int, share: Size, guarantee: Size }

// What the call at the time `given_at` asked for.
data Limits { given_at: Int = 0, lifetime: Int? = none, idle: Int? = none }

fn Limits.are_invalid(self) -> Bool {
  [@lifetime, @idle].any(limit => limit is some(span) and span < 1)
}

fn Limits.deadline(self, last_use: Int) -> Int? {
  [(@given_at, @lifetime), (last_use, @idle)]
    .filter_map(((start, limit)) => start.checked_add(try limit))
    .min()
}

// Both lists are kept with the oldest first.
data Model {
  budget: Int,
  terms: List<Terms> = [],
  rows: List<Row> = [],
  now: Int = 0,
  limits: Map<(Int, Int), Limits> = Map(),  // The latest for each owner and key.
}

fn held_by(rows: [Row], owner: Int) -> Int {
  rows.filter(row => row.owner == owner).sum(row => row.weight)
}

fn pinned_by(rows: [Row], owner: Int) -> Int { held_by(rows.filter(row => row.is_pinned), owner) }

// Returns what's evicted to make room for `new`.
fn Model.insert(edit self, new: Row, limits: Limits) -> List<Row> fails Refusal {
  mine = @terms.first_where(terms => terms.owner == new.owner) else fail :unknown_owner
  if new.weight < 1 { fail :weight_not_positive }
  if limits.are_invalid() { fail :lifetime_not_positive }
  if new.weight > @budget { fail :heavier_than_budget }
  if mine.guarantee > 0 and new.weight > mine.share { fail :heavier_than_share }

  was_pinned = @row(new.owner, new.key)?.is_pinned else false
  var rows = @rows.filter(row => (row.owner, row.key) != (new.owner, new.key))
  is_heavier = new.weight > (@row(new.owner, new.key)?.weight else 0)
  if was_pinned and is_heavier and pinned_by(rows, new.owner) + new.weight > mine.share {
    fail :pins_over_share
  }

  var evicted = List<Row>()
  while rows.sum(row => row.weight) + new.weight > @budget {
    victim = next_victim(rows, @terms, mine, held_by(rows, new.owner) + new.weight)
    rows.retain(row => row != victim)
    evicted.push(victim)
  }

  @rows = rows + [Row { ..new, is_pinned: was_pinned, deadline: limits.deadline(@now) }]
  @limits[(new.owner, new.key)] = limits
  evicted
}

// Returns what's evicted, or none if there's no such entry.
fn Model.set_weight(edit self, owner: Int, key: Int, weight: Int) -> List<Row>? fails Refusal {
  before = try copy @row(owner, key)
  mine = try @terms.first_where(terms => terms.owner == owner)
  if weight < 1 { fail :weight_not_positive }
  if weight > @budget { fail :heavier_than_budget }

  var rows = @rows.map(row => if row == before { Row { ..row, weight } } else { row })
  if weight > before.weight {
    if mine.guarantee > 0 and weight > mine.share { fail :heavier_than_share }
    if before.is_pinned and pinned_by(rows, owner) > mine.share { fail :pins_over_share }
  }

  var evicted = List<Row>()
  while rows.sum(row => row.weight) > @budget {
    others = rows.filter(row => (row.owner, row.key) != (owner, key))
    victim = next_victim(others, @terms, mine, held_by(rows, owner))
    rows.retain(row => row != victim)
    evicted.push(victim)
  }

  @rows = rows
  evicted
}

fn next_victim(rows: [Row], owners: [Terms], mine: Terms, wanted: Int) -> Row fails Refusal {
  // Each owner offers one row. The lowest key goes first, and of equal keys, the earliest offer.
  var offers = List<((Bool, Int, Bool), Row)>(), is_any_withheld = false
  rows_by_owner = rows.group_by(row => row.owner)
  for terms in owners {
    owned = rows_by_owner.get(terms.owner) else continue
    is_mine = terms.owner == mine.owner
    held = if is_mine { wanted } else { held_by(owned, terms.owner) }
    free_to_go = owned.filter(row => {
      not row.is_pinned and (is_mine or held - row.weight >= terms.guarantee)
    })

    row = free_to_go.min_by(each => each.importance) else continue
    if not is_mine and wanted > mine.share and held - terms.share <= wanted - mine.share {
      is_any_withheld = true
      continue
    }

    is_last_resort = is_mine and wanted <= mine.guarantee
    offers.push(((is_last_resort, terms.share - held, not is_mine), row))
  }

  if offers.min_by(offer => offer.0) is some(offer) { return offer.1 }
  fail if is_any_withheld { Refusal.over_share } else { Refusal.protected }
}

fn Model.row(self, owner: Int, key: Int) -> edit Row? {
  @rows.first_where(row => row.owner == owner and row.key == key)
}

fn Model.pin(edit self, owner: Int, key: Int) -> Bool fails PinsOverShare {
  mine = @terms.first_where(terms => terms.owner == owner) else return false
  pinned = pinned_by(@rows, owner)
  edit row = @row(owner, key) else return false
  if not row.is_pinned and pinned + row.weight > mine.share { fail PinsOverShare {} }
  row.is_pinned = true
  true
}

fn Model.remove(edit self, owner: Int, key: Int) -> Row? {
  @rows.remove(try @rows.find_where(row => row.owner == owner and row.key == key))
}

fn Row.is_stale(self, now: Int) -> Bool { @deadline is some(deadline) and deadline <= now }

fn Model.advance(edit self, time: Int) -> List<Row> {
  if time > @now { @now = time }
  expired = @rows.filter(row => not row.is_pinned and row.is_stale(@now))
  @rows.retain(row => not expired.has(row))
  expired.sorted_by(
    row => (row.deadline else 0, @terms.find_where(terms => terms.owner == row.owner) else 0)
  )
}

fn Model.touch(edit self, owner: Int, key: Int) -> Bool {
  row = @row(owner, key) else return false
  if row.is_stale(@now) { return false }
  _ = @remove(owner, key)
  @rows.push(Row { ..row, deadline: @limits[(owner, key)].deadline(@now) })
  true
}

fn Model.renew(edit self, owner: Int, key: Int, limits: Limits) -> Bool {
  edit row = @rows.first_where(each => each.owner == owner and each.key == key) else return false
  row.deadline = limits.deadline(@now)
  @limits[(owner, key)] = limits
  true
}

fn Model.set_owner(edit self, new: Terms) -> Bool {
  others = @terms.filter(terms => terms.owner != new.owner).sum(terms => terms.guarantee)
  if new.guarantee > new.share or others + new.guarantee > @budget { return false }
  if @terms.find_where(terms => terms.owner == new.owner) is some(at) {
    @terms[at] = new
  } else {
    @terms.push(new)
  }

  true
}

// The model knows each owner, key and value as a number, whatever its type is in the map.
trait Numbered: Owned {
  numbered(number: Int) -> Self
  number(self) -> Int
}

Int is Numbered {
  fn numbered(number: Int) -> Int { number }
  fn number(self) -> Int { self }
}

Text is Numbered {
  fn numbered(number: Int) -> Text {
    if number == 0 { "" } else { "№{number}" }
  }

  fn number(self) -> Int {
    if self == "" { return 0 }
    @trim_prefix("№").to_int() else panic("the test didn't make this text")
  }
}

data Page { book: Text, leaf: Int }

Page is Numbered {
  fn numbered(number: Int) -> Page { Page { book: Text.numbered(number / 3), leaf: number % 3 } }
  fn number(self) -> Int { @book.number() * 3 + @leaf }
}

unique type Ticket { code: Text }

Ticket is Numbered {
  fn numbered(number: Int) -> Ticket { Ticket { code: Text.numbered(number) } }
  fn number(self) -> Int { @code.number() }
}

fn as_row<V: Numbered>(owner: Int, key: Int, entry: fairmap.Entry<V>) -> Row {
  Row {
    owner,
    key,
    value: entry.value.number(),
    weight: entry.weight,
    importance: entry.importance,
    is_pinned: entry.is_pinned,
    deadline: entry.deadline,
  }
}

// A map and its model. Each method makes a call on both, and compares their answers.
type Pair<Owner: Numbered + Key + Copy, K: Numbered + Key + Copy, V: Numbered> {
  map: FairMap<Owner, K, V>,
  model: Model,
  evictions: Int = 0,
  expiries: Int = 0,
}

fn Pair.new(budget: Size) -> Pair<Owner, K, V> {
  Pair { map: FairMap.new(budget), model: Model { budget } }
}

fn Pair.insert(edit self, new: Row, limits: Limits) {
  (lifetime, idle) = (limits.lifetime, limits.idle)
  (owner, key) = (Owner.numbered(new.owner), K.numbered(new.key))
  earlier = copy @model.row(new.owner, new.key)
  expected = @model.insert(new, limits) catch reason {
    expect @map.would_evict(owner, key, new.weight, lifetime, idle) fails previewed
      and previewed == reason
    outcome =
      @map.insert(owner, key, V.numbered(new.value), new.weight, new.importance, lifetime, idle)
    expect outcome is :refused(given, value) and given == reason and value.number() == new.value
    return
  }

  preview = @map.would_evict(owner, key, new.weight, lifetime, idle)
  expect preview.map(each => (each.0.number(), each.1.number()))
    == expected.map(row => (row.owner, row.key))
  outcome =
    @map.insert(owner, key, V.numbered(new.value), new.weight, new.importance, lifetime, idle)
  :stored(evicted, replaced) = outcome else panic("the model stored an entry that the map refused")
  expect evicted.map(gone => as_row(gone.owner.number(), gone.key.number(), gone.entry)) == expected
  expect replaced.map(entry => as_row(new.owner, new.key, entry)) == earlier
  @evictions += evicted.size
}

fn Pair.set_weight(edit self, owner: Int, key: Int, weight: Int) {
  outcome = @map.set_weight(Owner.numbered(owner), K.numbered(key), weight)
  expected = @model.set_weight(owner, key, weight) catch reason {
    expect outcome is :refused(given) and given == reason
    return
  }

  if expected is some(rows) {
    expect outcome is :changed(evicted)
      and evicted.map(gone => as_row(gone.owner.number(), gone.key.number(), gone.entry)) == rows
  } else {
    expect outcome is :no_such_entry
  }
}

fn Pair.pin(edit self, owner: Int, key: Int) {
  (map_owner, map_key) = (Owner.numbered(owner), K.numbered(key))
  is_there = @model.pin(owner, key) catch _ {
    expect @map.pin(map_owner, map_key) fails PinsOverShare {}
    return
  }

  expect @map.pin(map_owner, map_key) == is_there
}

fn Pair.unpin(edit self, owner: Int, key: Int) {
  outcome = @map.unpin(Owner.numbered(owner), K.numbered(key))
  if @model.row(owner, key) is some(row) and row.is_stale(@model.now) {
    expect outcome is :expired(entry) and as_row(owner, key, entry) == @model.remove(owner, key)
  } else if edit @model.row(owner, key) is some(row) {
    expect outcome is :unpinned
    row.is_pinned = false
  } else {
    expect outcome is :no_such_entry
  }
}

fn Pair.advance(edit self, time: Int) {
  expired = @map.advance(time)
  expect expired.map(gone => as_row(gone.owner.number(), gone.key.number(), gone.entry))
    == @model.advance(time)
  @expiries += expired.size
}

fn Pair.renew(edit self, owner: Int, key: Int, limits: Limits) {
  (map_owner, map_key) = (Owner.numbered(owner), K.numbered(key))
  if limits.are_invalid() {
    expect @map.renew(map_owner, map_key, limits.lifetime, limits.idle) fails LifetimeNotPositive {}
  } else {
    expect @map.renew(map_owner, map_key, limits.lifetime, limits.idle)
      == @model.renew(owner, key, limits)
  }
}

fn Pair.set_owner(edit self, terms: Terms) {
  owner = Owner.numbered(terms.owner)
  if @model.set_owner(terms) {
    @map.set_owner(owner, terms.share, terms.guarantee)
  } else {
    expect @map.set_owner(owner, terms.share, terms.guarantee) fails _
  }
}

fn Pair.remove_owner(edit self, owner: Int) {
  rows = @model.rows.filter(row => row.owner == owner)
  entries = @map.remove_owner(Owner.numbered(owner)) else Map()
  expect entries.size == rows.size
  expect entries.all((key, entry) => rows.has(as_row(owner, key.number(), entry)))
  @model.terms.retain(terms => terms.owner != owner)
  @model.rows.retain(row => row.owner != owner)
}

fn Pair.expect_same(self) {
  expect @map.now == @model.now
  expect @map.next_deadline()
    == @model.rows.filter(row => not row.is_pinned).filter_map(row => row.deadline).min()
  expect @map.used == @model.rows.sum(row => row.weight)
  expect @map.guaranteed == @model.terms.sum(terms => terms.guarantee)
  expect @map.owners().map(owner => owner.number()).sorted()
    == @model.terms.map(terms => terms.owner).sorted()
  for terms in @model.terms {
    (owner, used) = (Owner.numbered(terms.owner), held_by(@model.rows, terms.owner))
    pinned = pinned_by(@model.rows, terms.owner)
    expect @map.usage(owner)
      == Usage { share: terms.share, guarantee: terms.guarantee, used, pinned }
    keys = @model.rows.filter(row => row.owner == terms.owner).map(row => row.key)
    expect @map.keys(owner).map(found => found.map(key => key.number()).sorted()) == keys.sorted()
  }

  for row in @model.rows {
    (owner, key) = (Owner.numbered(row.owner), K.numbered(row.key))
    expect @map.get(owner, key) is some(value) and value.number() == row.value
    expect @map.entry(owner, key) is some(entry) and as_row(row.owner, row.key, entry) == row
  }
}

// The ranges that a run draws its calls from. `keys` is for each owner.
data Scale {
  owners: Int,
  keys: Int,
  largest_share: Int,
  heaviest: Int,
  importances: List<Int>,
  longest_limit: Int? = none,  // With none, the run doesn't use the clock.
}

// A few are invalid, and a few end at about the largest Int.
fn random_limit(edit rng: random.Rng, longest: Int, now: Int) -> Int? {
  match rng.below(30) {
    0 => [0, -1, Int.min_value()][rng.below(3)]
    1 => Int.max_value() - max(now - rng.below(2), 0)
    2..=11 => none
    else => 1 + rng.below(longest)
  }
}

fn random_limits(edit rng: random.Rng, scale: Scale, now: Int) -> Limits {
  longest = scale.longest_limit else return Limits {}
  lifetime = random_limit(edit rng, longest, now)
  Limits { given_at: now, lifetime, idle: random_limit(edit rng, longest, now) }
}

// Only an owner with no guarantee may store an entry that's heavier than its share. Without enough
// of those, a map with small shares would never fill.
fn random_terms(edit rng: random.Rng, owner: Int, scale: Scale) -> Terms {
  share = rng.below(scale.largest_share + 1)
  Terms { owner, share, guarantee: if rng.below(3) == 0 { 0 } else { rng.below(share + 2) } }
}

fn Pair.add_owners(edit self, edit rng: random.Rng, scale: Scale) {
  for owner in 0..scale.owners { @set_owner(random_terms(edit rng, owner, scale)) }
}

// The calls are drawn here, and not generated as a list, so that the map is full for most of a run.
fn Pair.make_random_call(edit self, edit rng: random.Rng, scale: Scale, value: Int) {
  (owner, key) = (rng.below(scale.owners), rng.below(scale.keys))
  (map_owner, map_key) = (Owner.numbered(owner), K.numbered(key))
  importance = scale.importances[rng.below(scale.importances.size)]
  is_there = @model.row(owner, key) is not none
  match rng.below(if scale.longest_limit is none { 50 } else { 65 }) {
    // An owner with many keys is removed less often, so that it has time to use them.
    0 => if key < 8 { @remove_owner(owner) }
    1..=4 => @set_owner(random_terms(edit rng, owner, scale))
    5..=6 => {
      expect @map.remove(map_owner, map_key).map(entry => as_row(owner, key, entry))
        == @model.remove(owner, key)
    }
    7..=10 => @pin(owner, key)
    11..=13 => @unpin(owner, key)
    14..=15 => {
      expect @map.set_importance(map_owner, map_key, importance) == is_there
      if edit @model.row(owner, key) is some(row) { row.importance = importance }
    }
    16 => {
      if edit @map.get(map_owner, map_key) is some(stored) { stored = V.numbered(value) }
      if edit @model.row(owner, key) is some(row) { row.value = value }
    }
    40..=49 => @set_weight(owner, key, rng.below(2 * scale.heaviest + 1))
    50..=55 => @advance(@model.now.checked_add(rng.below(5) - 1) else Int.max_value())
    56..=61 => {
      expect @map.touch(map_owner, map_key) == @model.touch(owner, key)
    }
    62..=64 => @renew(owner, key, random_limits(edit rng, scale, @model.now))
    else => {
      weight = rng.below(scale.heaviest + 1)
      limits = random_limits(edit rng, scale, @model.now)
      @insert(Row { owner, key, value, weight, importance, is_pinned: false }, limits)
    }
  }
}

// In a small map, ties and exact fits are common.
fn compare_small<Owner: Numbered + Key + Copy, K: Numbered + Key + Copy, V: Numbered>(
  seed: u32,
  longest_limit: Int? = none,
  start: Int = 0,
) {
  var rng = random.new(seed)
  (budget, owners, heaviest) = (rng.below(40), 1 + rng.below(6), 1 + rng.below(12))
  scale = Scale {
    owners,
    keys: 8,
    largest_share: budget / 2 + 1,
    heaviest,
    importances: [-1, 0, 1],
    longest_limit,
  }

  var pair = Pair<Owner, K, V>.new(budget)
  pair.add_owners(edit rng, scale)
  pair.advance(start)
  for value in 0..150 {
    pair.make_random_call(edit rng, scale, value)
    pair.expect_same()
  }
}

test "a small map agrees with the model" (seed: u32) { compare_small<Int, Int, Int>(seed) }

test "a map with text owners, record keys and unique values agrees with the model" (seed: u32) {
  compare_small<Text, Page, Ticket>(seed)
}

test "expiry agrees with the model, from time 0 or up to the largest Int" (seed: u32) {
  compare_small<Text, Page, Ticket>(seed, longest_limit: 6, start: each(0, Int.max_value() - 10))
}

// Compares every answer, but the whole contents only now and then, since that's slow. It goes on
// until enough has been evicted and has expired, so no run can pass without filling the map.
fn compare_large(seed: u32, budget: Size, scale: Scale, evictions: Int, expiries: Int = 0) {
  var rng = random.new(seed), pair = Pair<Text, Page, Ticket>.new(budget), calls = 0
  pair.add_owners(edit rng, scale)
  while pair.evictions < evictions or pair.expiries < expiries {
    pair.make_random_call(edit rng, scale, calls)
    calls += 1
    if calls % 500 == 0 { pair.expect_same() }
  }

  pair.expect_same()
}

test "the largest budget, with extreme weights and importances, agrees with the model" (seed: u32) {
  budget = Size.largest()
  scale = Scale {
    owners: 12,
    keys: 8,
    largest_share: budget / each(2, 12),
    heaviest: budget / each(1, 10),
    importances: [Int.min_value(), -1, 0, Int.max_value()],
  }

  compare_large(seed, budget, scale, evictions: 30)
}

test "a map with hundreds of entries for each owner agrees with the model" (seed: u32) {
  importances = List.filled_by(50, n => n)
  scale = Scale { owners: 3, keys: 1000, largest_share: 3000, heaviest: 20, importances }
  compare_large(seed, budget: 6000, scale, evictions: 200)
}

test "hundreds of deadlines, among a few owners or many, agree with the model" (seed: u32) {
  owners = each(3, 100)
  scale = Scale {
    owners,
    keys: 600 / owners,
    largest_share: 600 / owners,
    heaviest: 5,
    importances: [0, 1],
    longest_limit: 200,
  }

  compare_large(seed, budget: 450, scale, evictions: 30, expiries: 100)
}

// The ranking of owners is kept in blocks of up to 512, so this needs more than one.
test "a map of 3,000 owners agrees with the model" {
  set_time_limit(120s)
  scale = Scale { owners: 3000, keys: 3, largest_share: 4, heaviest: 5, importances: [0, 1] }
  compare_large(seed: 1, budget: 12_000, scale, evictions: 400)
}
