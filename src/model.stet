// Says how unfamiliar a word is after the one before it, as a cost in points. Costs are whole
// numbers, so that their sums and comparisons are exact.
//
// It's a bigram model with Witten-Bell smoothing. Each word sets aside some weight for followers
// that weren't counted, and shares that out by how common each word is on its own.

import unicode
import ./counts { Counts }
import ./words

// A cost that's this much higher means half as likely.
const points_per_bit = 100.0

// The cost of one chance. The least chance that an i128 of counts can give is 1 in 2^128.
pub type Points = Int where 0 <= it <= most_points

pub const most_points = 12_800

// A position in Model.entries.
pub type WordId = Size

pub data Entry {
  key: Text,
  spelling: Text,  // The most common of the spellings that have this key.
  cost: Points,  // Its cost when nothing is known about the word before it.
  backoff: Points = 0,  // What's added to the cost of a next word that isn't among its followers.
  followers: List<Follower> = [],  // In order of their ids.
}

pub data Follower { word: WordId, cost: Points }

// The words that begin with some letters. Their ids are first..end, and `commonest` costs the least
// on its own.
pub data Beginning { first: WordId, end: WordId, commonest: WordId }

// The entries are in order of their keys, so nothing depends on the order of the counts.
pub type Model {
  pub readonly entries: List<Entry>,
  pub readonly unknown_cost: Points,  // The cost of a word that was seen only once.
  ids: Map<Text, WordId>,
  accented: Map<Text, List<WordId>>,  // The words that have accents, by their keys without any.
}
  claim every key, id in @ids { id < @entries.size and @entries[id].key == key }
  claim every id, entry in @entries { @ids.get(entry.key) == id }
  claim every entry in @entries { entry.key == words.key(entry.spelling) }
  claim every entry in @entries { are_sorted(entry.followers) }
  claim every entry in @entries { entry.favors_followers(@entries) }
  claim are_in_key_order(@entries)
  claim are_by_bare_key(@accented, @entries)

spec fn are_by_bare_key(accented: Map<Text, List<WordId>>, entries: [Entry]) -> Bool {
  every bare, ids in accented {
    every id in ids {
      id < entries.size and words.without_accents(entries[id].key) == bare
    }
  }
}

spec fn are_in_key_order(entries: [Entry]) -> Bool {
  every j in 0..entries.size {
    every i in 0..j { entries[i].key < entries[j].key }
  }
}

// Whether no counted pair costs more than it would have without its count.
spec fn Entry.favors_followers(self, entries: [Entry]) -> Bool {
  every follower in @followers {
    follower.word < entries.size and follower.cost <= @backoff + entries[follower.word].cost
  }
}

spec fn are_sorted(followers: [Follower]) -> Bool {
  every j in 0..followers.size {
    every i in 0..j { followers[i].word <= followers[j].word }
  }
}

data Tally { key: Text, spelling: Text, capitals: Size, count: i128 }
data PairCount { second: WordId, count: i128 }

pub fn Model.new(counts: Counts) -> Model {
  claim every entry in result.entries { counts.spellings.has(entry.spelling) }

  tallies = tally_by_key(counts)

  // The extra 1 is the share of words that aren't in the vocabulary.
  total = F64(tallies.sum(tally => tally.count) + 1)
  var entries = tallies.map(tally => {
    Entry { key: tally.key, spelling: tally.spelling, cost: points(F64(tally.count) / total) }
  })

  var ids = Map<Text, WordId>()
  for id, entry in entries {
    invariant every earlier in 0..id { ids.get(entries[earlier].key) == earlier }

    ids[entry.key] = id
  }

  for id, pairs in pairs_by_first_word(counts, ids) {
    // If the pairs add up to less than the word's count, as they do when a service drops its rare
    // ones, then the rest is also weight for followers that weren't counted.
    paired = pairs.sum(pair => pair.count)
    spare = F64(pairs.size + max(tallies[id].count - paired, 0))
    weight = F64(paired) + spare
    backoff = points(spare / weight)
    followers = pairs.map(pair => {
      share = F64(pair.count) + spare * F64(tallies[pair.second].count) / total

      // Rounding mustn't make a counted pair cost more than it would have without its count.
      cost = min(points(share / weight), backoff + entries[pair.second].cost)
      Follower { word: pair.second, cost }
    })

    entries[id].backoff = backoff
    entries[id].followers = followers
  }

  accented = by_bare_key(entries)
  Model { entries, unknown_cost: points(1.0 / total), ids, accented }
}

pub spec fn Model.has_spelling(self, word: Text) -> Bool {
  any entry in @entries { entry.spelling == word }
}

// Whether this is a vocabulary word, in any case.
pub spec fn Model.has_word(self, word: Text) -> Bool {
  any entry in @entries { entry.key == words.key(word) }
}

pub spec fn Model.knows(self, word: WordId?) -> Bool {
  if word is some(id) { id < @entries.size }
}

pub spec fn Model.find(self, key: Str) -> WordId? {
  claim @knows(result)
  claim every id, entry in @entries {
    if entry.key == key { result == id }
  }

  try @entries.find_where(entry => entry.key == key)
}

pub fn Model.id_of(self, key: Str) -> WordId? {
  claim result == @find(key)

  try @ids.get(key)
}

// Returns the other words whose keys differ from this one only in their accents.
pub fn Model.with_other_accents(self, key: Str) -> List<WordId> {
  claim every id in result {
    id < @entries.size and only_accents_differ(key, @entries[id].key)
  }

  claim never panics
  claim terminates

  bare = words.without_accents(key)
  var found = List<WordId>()
  if @id_of(bare) is some(id) { found.push(id) }
  if @accented.get(bare) is some(ids) { found.extend(ids) }
  found.filter(id => @entries[id].key != key)
}

pub spec fn only_accents_differ(typed: Str, meant: Str) -> Bool {
  opaque
  bare = words.without_accents(typed)
  meant != typed and (meant == bare or words.without_accents(meant) == bare)
}

// Returns the cost of a word after another. None stands for a word outside the vocabulary, or for
// the start of the query.
pub fn Model.cost(self, previous: WordId?, word: WordId?) -> Int {
  claim result == @cost_after(previous, word)

  alone = if word is some(id) { @entries[id].cost } else { @unknown_cost }
  before = @entries[previous else return alone]
  if word is some(id) and before.follower_cost(id) is some(cost) { return cost }
  before.backoff + alone
}

// The same cost, as the claims describe it.
pub spec fn Model.cost_after(self, previous: WordId?, word: WordId?) -> Int {
  claim 0 <= result <= 2 * most_points

  alone = @entries.get(word else -1)?.cost else @unknown_cost
  before = @entries.get(previous else -1) else return alone
  before.followers.first_where(follower => follower.word == word)?.cost
    else (before.backoff + alone)
}

// Returns the words whose keys begin with this one, or none if there aren't any.
pub fn Model.beginning(self, key: Str) -> Beginning? {
  claim @is_begun_by(key, result)
  claim never panics
  claim terminates

  first = @entries.partition_point(entry => entry.key < key)
  end = @entries.partition_point(entry => entry.key < key or entry.key.starts_with(key))
  offset = try @entries[first..end].find_min_by(entry => entry.cost)
  Beginning { first, end, commonest: first + offset }
}

// Whether these are exactly the words that begin with the key, where none stands for no words.
pub spec fn Model.is_begun_by(self, key: Str, begun: Beginning?) -> Bool {
  @knows_beginning(begun) and every id, entry in @entries {
    entry.key.starts_with(key) == (begun is some(found) and found.first <= id < found.end)
  }
}

pub spec fn Model.knows_beginning(self, begun: Beginning?) -> Bool {
  Beginning { first, end, commonest } = begun else return true
  first <= commonest < end <= @entries.size
    and every id in first..end { @entries[commonest].cost <= @entries[id].cost }
}

// Returns the cost of whichever of these words is cheapest after the previous one. One letter can
// begin a great many, but only a counted follower can beat the commonest.
pub fn Model.least_cost(self, previous: WordId?, beginning: Beginning) -> Int {
  proved require @knows(previous) and @knows_beginning(beginning)
  claim result == @least_cost_after(previous, beginning.first, beginning.end)
  claim never panics
  claim terminates

  var least = @cost(previous, beginning.commonest)
  followers = @entries[previous else return least].followers
  first = followers.partition_point(each => each.word < beginning.first)
  end = followers.partition_point(each => each.word < beginning.end)
  for at in first..end {
    invariant least <= @cost_after(previous, beginning.commonest)
    invariant every i in first..at { least <= @cost_after(previous, followers[i].word) }

    least = min(least, @cost(previous, followers[at].word))
  }

  // A word that was passed over pays the full backoff, and the commonest pays no more.
  prove every id in beginning.first..beginning.end { least <= @cost_after(previous, id) }

  least
}

// The same cost, as the claims describe it, for the words with ids in first..end.
pub spec fn Model.least_cost_after(self, previous: WordId?, first: WordId, end: WordId) -> Int {
  claim 0 <= result <= 2 * most_points
  claim every id in first..end { result <= @cost_after(previous, id) }
  claim end <= first or any id in first..end { result == @cost_after(previous, id) }
  decreases end

  cost = @cost_after(previous, first)
  if end <= first + 1 { return cost }
  min(@least_cost_after(previous, first, end - 1), @cost_after(previous, end - 1))
}

fn Entry.follower_cost(self, word: WordId) -> Int? {
  proved require are_sorted(@followers)
  claim result == @followers.first_where(follower => follower.word == word)?.cost

  follower = try @followers.get(@followers.partition_point(each => each.word < word))
  if follower.word == word { follower.cost } else { none }
}

// Merges the spellings that share a key. Of two that are equally common, it keeps the one with
// fewer capitals, or else the later in code point order.
fn tally_by_key(counts: Counts) -> List<Tally> {
  claim every tally in result { counts.spellings.has(tally.spelling) }
  claim every tally in result { tally.key == words.key(tally.spelling) }
  claim every j in 0..result.size {
    every i in 0..j { result[i].key < result[j].key }
  }

  var spellings = counts.spellings.map((spelling, count) => {
    capitals = spelling.char_list().count(c => c != unicode.lower_char(c))
    Tally { key: words.key(spelling), spelling, capitals, count }
  })

  spellings.sort_by(each => (each.key[..], each.count, -each.capitals, each.spelling[..]))
  spec sorted = spellings
  var tallies = List<Tally>()
  for at, each in take spellings {
    invariant if at == 0 { tallies.is_empty() } else { tallies.last()?.key == sorted[at - 1].key }

    if edit tallies.last() is some(last) and last.key == each.key {
      last = Tally { ..each, count: last.count + each.count }
    } else {
      tallies.push(each)
    }
  }

  tallies
}

// A service may have left its content's own typos out of the vocabulary, so a pair that names some
// other word doesn't bring it back.
fn pairs_by_first_word(counts: Counts, ids: Map<Text, WordId>) -> List<List<PairCount>> {
  claim every pairs in result {
    every j in 0..pairs.size {
      every i in 0..j { pairs[i].second <= pairs[j].second }
    }
  }

  var lists = List.filled(ids.size, List<PairCount>())
  for (first_key, second_key), count in counts.pairs {
    if ids.get(first_key) is some(first) and ids.get(second_key) is some(second) {
      lists[first].push(PairCount { second, count })
    }
  }

  for edit pairs in lists { pairs.sort_by(pair => pair.second) }
  lists
}

fn by_bare_key(entries: [Entry]) -> Map<Text, List<WordId>> {
  claim are_by_bare_key(result, entries)

  var accented = Map<Text, List<WordId>>()
  for id, entry in entries {
    bare = words.without_accents(entry.key)
    if bare != entry.key { accented.get_or_insert(bare, []).push(id) }
  }

  accented
}

fn points(probability: F64) -> Points {
  (-points_per_bit * probability.log2()).round().to_int(0, most_points)
    else panic("a probability is from 1 in 2^128 to 1")
}
