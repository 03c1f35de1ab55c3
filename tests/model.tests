// Compares the package with one plain list of entries, which is searched from the start for every
// decision. The model follows the rules in README.md, and shares no code with the package.

import fairmap { FairMap, Refusal, Usage }
import random

data Row { owner: Int, key: Int, value: Int, weight: Int, importance: Int, is_pinned: Bool }
data Terms { owner: Int, share: Size, guarantee: Size }

// Both lists are kept with the oldest first.
data Model { budget: Int, terms: List<Terms> = [], rows: List<Row> = [] }

fn held_by(rows: [Row], owner: Int) -> Int {
  rows.filter(row => row.owner == owner).sum(row => row.weight)
}

// Returns what's evicted to make room for `new`.
fn Model.insert(edit self, new: Row) -> List<Row> fails Refusal {
  mine = @terms.first_where(terms => terms.owner == new.owner) else fail :unknown_owner
  if new.weight < 1 { fail :weight_not_positive }
  if new.weight > @budget { fail :heavier_than_budget }

  was_pinned = @row(new.owner, new.key)?.is_pinned else false
  var rows = @rows.filter(row => (row.owner, row.key) != (new.owner, new.key))
  var evicted = List<Row>()
  while rows.sum(row => row.weight) + new.weight > @budget {
    victim = next_victim(rows, @terms, mine, held_by(rows, new.owner) + new.weight)
    rows.retain(row => row != victim)
    evicted.push(victim)
  }

  @rows = rows + [Row { ..new, is_pinned: was_pinned }]
  evicted
}

fn next_victim(rows: [Row], owners: [Terms], mine: Terms, wanted: Int) -> Row fails Refusal {
  // Each owner offers one row. The lowest key goes first, and of equal keys, the earliest offer.
  var offers = List<((Bool, Int, Bool), Row)>(), is_any_withheld = false
  for terms in owners {
    is_mine = terms.owner == mine.owner
    held = if is_mine { wanted } else { held_by(rows, terms.owner) }
    free_to_go = rows.filter(row => {
      row.owner == terms.owner
        and not row.is_pinned
        and (is_mine or held - row.weight >= terms.guarantee)
    })

    row = free_to_go.min_by(each => each.importance) else continue
    if not is_mine and wanted > mine.share and held - terms.share <= wanted - mine.share {
      is_any_withheld = true
      continue
    }

    is_last_resort = is_mine and wanted <= mine.guarantee
    offers.push(((is_last_resort, terms.share - held, not is_mine), row))
  }

  if offers.min_by(offer => offer.0) is some(offer) { return offer.1 }
  fail if is_any_withheld { Refusal.over_share } else { Refusal.protected }
}

fn Model.row(self, owner: Int, key: Int) -> edit Row? {
  @rows.first_where(row => row.owner == owner and row.key == key)
}

fn Model.set_owner(edit self, new: Terms) -> Bool {
  others = @terms.filter(terms => terms.owner != new.owner).sum(terms => terms.guarantee)
  if new.guarantee > new.share or others + new.guarantee > @budget { return false }
  if @terms.find_where(terms => terms.owner == new.owner) is some(at) {
    @terms[at] = new
  } else {
    @terms.push(new)
  }

  true
}

type Subject = FairMap<Int, Int, Int>

fn as_row(owner: Int, key: Int, entry: fairmap.Entry<Int>) -> Row {
  Row {
    owner,
    key,
    value: entry.value,
    weight: entry.weight,
    importance: entry.importance,
    is_pinned: entry.is_pinned,
  }
}

fn insert_in_both(edit map: Subject, edit model: Model, new: Row) {
  earlier = model.row(new.owner, new.key).map(row => row.value)
  expected = model.insert(new) catch reason {
    expect map.would_evict(new.owner, new.key, new.weight) fails previewed and previewed == reason
    expect map.insert(new.owner, new.key, new.value, new.weight, new.importance)
        is :refused(given, value)
      and given == reason
      and value == new.value
    return
  }

  expect map.would_evict(new.owner, new.key, new.weight)
    == expected.map(row => (row.owner, row.key))
  :stored(evicted, replaced) = map.insert(new.owner, new.key, new.value, new.weight, new.importance)
    else panic("the model stored an entry that the map refused")
  expect evicted.map(gone => as_row(gone.owner, gone.key, gone.entry)) == expected
  expect replaced?.value == earlier
}

fn set_owner_in_both(edit map: Subject, edit model: Model, terms: Terms) {
  if model.set_owner(terms) {
    map.set_owner(terms.owner, terms.share, terms.guarantee)
  } else {
    expect map.set_owner(terms.owner, terms.share, terms.guarantee) fails _
  }
}

fn expect_same(map: Subject, model: Model) {
  expect map.used == model.rows.sum(row => row.weight)
  expect map.owners().sorted() == model.terms.map(terms => terms.owner).sorted()
  for terms in model.terms {
    used = held_by(model.rows, terms.owner)
    expect map.usage(terms.owner) == Usage { share: terms.share, guarantee: terms.guarantee, used }
    keys = model.rows.filter(row => row.owner == terms.owner).map(row => row.key)
    expect map.keys(terms.owner).map(found => found.sorted()) == keys.sorted()
  }

  for row in model.rows {
    expect map.get(row.owner, row.key) == row.value
    expect map.entry(row.owner, row.key) is some(entry) and as_row(row.owner, row.key, entry) == row
  }
}

fn random_terms(edit rng: random.Rng, owner: Int, budget: Int) -> Terms {
  share = rng.below(budget / 2 + 2)
  Terms { owner, share, guarantee: rng.below(share + 2) }
}

// The steps are drawn here, and not generated as a list, so that the map is full for most of a run.
test "it does what the model does" (seed: u32) {
  var rng = random.new(seed)
  (budget, owners, heaviest) = (rng.below(40), 1 + rng.below(6), 1 + rng.below(12))
  var map = Subject.new(budget), model = Model { budget }
  for owner in 0..owners {
    set_owner_in_both(edit map, edit model, random_terms(edit rng, owner, budget))
  }

  for value in 0..120 {
    (owner, key, importance) = (rng.below(owners), rng.below(8), rng.below(3) - 1)
    is_there = model.row(owner, key) is not none
    match rng.below(40) {
      0 => {
        rows = model.rows.filter(row => row.owner == owner)
        entries = map.remove_owner(owner) else Map()
        expect entries.size == rows.size
        expect entries.all((each, entry) => rows.has(as_row(owner, each, entry)))
        model.terms.retain(terms => terms.owner != owner)
        model.rows.retain(row => row.owner != owner)
      }
      1..=4 => set_owner_in_both(edit map, edit model, random_terms(edit rng, owner, budget))
      5..=6 => {
        expect map.remove(owner, key).map(entry => as_row(owner, key, entry))
          == model.row(owner, key)
        model.rows.retain(row => (row.owner, row.key) != (owner, key))
      }
      7..=10 => {
        expect map.pin(owner, key) == is_there
        if edit model.row(owner, key) is some(row) { row.is_pinned = true }
      }
      11..=13 => {
        expect map.unpin(owner, key) == is_there
        if edit model.row(owner, key) is some(row) { row.is_pinned = false }
      }
      14..=15 => {
        expect map.set_importance(owner, key, importance) == is_there
        if edit model.row(owner, key) is some(row) { row.importance = importance }
      }
      16 => {
        if edit map.get(owner, key) is some(stored) { stored = value }
        if edit model.row(owner, key) is some(row) { row.value = value }
      }
      else => {
        weight = rng.below(heaviest + 1)
        new = Row { owner, key, value, weight, importance, is_pinned: false }
        insert_in_both(edit map, edit model, new)
      }
    }

    expect_same(map, model)
  }
}
