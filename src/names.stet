// Compares the names of streets and towns, whatever their spacing and common abbreviations.
import ./words {
  dutch_ordinals, is_apostrophe_between_letters, is_number, is_ordinal_ending, split,
}

// Each ending comes with its abbreviation.
const street_endings: [(Str, Str)] = [
  ("straat", "str"),
  ("plein", "pln"),
  ("plein", "pl"),
  ("laan", "ln"),
  ("gracht", "gr"),
  ("weg", "wg"),
  ("kade", "kd"),
  ("singel", "sngl"),
  ("dijk", "dk"),
  ("steeg", "stg"),
]

table written_out(word: Str) -> Str? {
  "burg" => "burgemeester"
  "dr"   => "dokter"
  "mr"   => "meester"
  "prof" => "professor"
  "st"   => "sint"
  "v"    => "van"
  else   => none
}

// Returns what a key has in place of the word, if that's anything else.
fn standard_form(word: Str, follows_number: Bool) -> Text? {
  if follows_number and is_ordinal_ending(word) { return "e" }
  if written_out(word) is some(full) { return full }
  if dutch_ordinals.find(word) is some(index) { return "{index + 1}e" }
  for (ending, abbreviation) in street_endings {
    if word.strip_suffix(abbreviation) is some(stem) { return stem + ending }
  }

  none
}

// The only space that counts is one between two numbers.
fn joined(words: [Text], in_standard_form: Bool) -> Text {
  var text = "", follows_number = false
  for at, word in words {
    if is_apostrophe_between_letters(words, at) { continue }
    if follows_number and is_number(word) { text.push(' ') }
    if in_standard_form and standard_form(word, follows_number) is some(form) {
      text.add(form)
    } else {
      text.add(word)
    }

    follows_number = is_number(word)
  }

  text
}

// Identifies a name, with its abbreviations written out. A misspelling has a different key. Typed
// words may stand for other keys besides their own, and `Index` decides which.
pub fn key(words: [Text]) -> Text { joined(words, in_standard_form: true) }

pub fn key_of(name: Str) -> Text { key(split(name)) }

// What "pl" may stand for in a typed street, besides "plein".
const other_pl_endings: [Str] = ["plaats", "plantsoen"]

// No abbreviation has more letters than an ordinal such as "zevende".
const max_abbreviation_size = 7

pub type Kind = street | town

// Stands for the start of one or more registered names. The empty text is 0.
type Node = Size

data Branch { byte: u8, to: Node }

// The registered names of one kind. A typed name's own key isn't enough to find them, since what
// looks like an abbreviation may be a piece of a word, as in "Burg wal". Trying every combination
// would double the work for each such word, so this is a trie, which drops a wrong one at once.
pub type Index {
  kind: Kind,
  names: Set<Text> = Set(),
  pub readonly keys: Set<Text> = Set(),
  branches: List<List<Branch>> = [[]],  // from each node
  keys_at: Map<Node, List<Text>> = Map(),
}

pub fn Index.new(kind: Kind) -> Index { Index { kind } }

fn Index.next(self, node: Node, byte: u8) -> Node? {
  @branches[node].first_where(branch => branch.byte == byte)?.to
}

fn Index.add_branch(edit self, from: Node, byte: u8) -> Node {
  to = @branches.size
  @branches.push([])
  @branches[from].push(Branch { byte, to })
  to
}

// The name can then be found by its key, and by its letters as they stand.
pub fn Index.add(edit self, name: Str) {
  if @names.has(name) { return }
  @names.add(name)

  words = split(name)
  name_key = key(words)
  @keys.add(name_key)
  for spelling in [name_key, joined(words, in_standard_form: false)] {
    var node: Node = 0
    for byte in spelling.bytes { node = @next(node, byte) else @add_branch(node, byte) }
    @keys_at.get_or_insert(node, []).push_unique(name_key)
  }
}

// Returns none if no name goes on with this text.
fn Index.follow(self, start: Node, text: Str) -> Node? {
  var node = start
  for byte in text.bytes { node = try @next(node, byte) }
  node
}

// The first `size` words can spell the start of a name, up to `node`.
data Progress { size: Size, node: Node }

// Adds each way to go on: with the next word as it stands, or with an abbreviation written out.
fn Index.advance(self, words: [Text], from: Progress, edit reached: List<Progress>) {
  at = if is_apostrophe_between_letters(words, from.size) { from.size + 1 } else { from.size }
  word = words.get(at) else return
  follows_number = at > 0 and is_number(words[at - 1])
  start = @follow(from.node, if follows_number and is_number(word) { " " } else { "" }) else return
  if @follow(start, word) is some(node) { reached.push_unique(Progress { size: at + 1, node }) }

  if is_number(word) { return }
  for form in @forms_of(word, follows_number) {
    reached.push_unique(Progress { size: at + 1, node: @follow(start, form) else continue })
  }

  // The abbreviation may have gaps of its own, as in "Kerks tr".
  var rest = ""
  for last in at + 1..words.size {
    if is_apostrophe_between_letters(words, last) { continue }
    if is_number(words[last]) or rest.size + words[last].size >= max_abbreviation_size { break }

    rest.add(words[last])
    for form in @forms_of(word + rest, follows_number) {
      reached.push_unique(Progress { size: last + 1, node: @follow(start, form) else continue })
    }
  }
}

// Returns all that a typed word may be short for.
fn Index.forms_of(self, word: Str, follows_number: Bool) -> List<Text> {
  form = standard_form(word, follows_number) else return []
  if @kind is :street and word.strip_suffix("pl") is some(stem) {
    return [form] + other_pl_endings.map(ending => stem + ending)
  }

  [form]
}

// Returns each way that the words begin with a whole name.
fn Index.search(self, words: [Text]) -> List<Progress> {
  var reached = List<Progress>(), done = 0
  @advance(words, Progress { size: 0, node: 0 }, edit reached)
  while reached.get(done) is some(progress) {
    @advance(words, progress, edit reached)
    done += 1
  }

  reached.retain(progress => @keys_at.has(progress.node))
  reached
}

// Whether the words could stand for a registered name.
pub fn Index.has(self, words: [Text]) -> Bool {
  @search(words).any(name => name.size == words.size)
}

// Returns the keys of all those that they could stand for, except for `own_key`.
pub fn Index.other_keys(self, words: [Text], own_key: Str) -> Set<Text> {
  var keys = Set<Text>()
  for name in @search(words) {
    if name.size < words.size { continue }
    for other in @keys_at[name.node] {
      if other != own_key { keys.add(other) }
    }
  }

  keys
}

// Returns how many words each registered name takes that the words begin with.
pub fn Index.sizes_at_start(self, words: [Text]) -> List<Size> {
  var sizes = List<Size>()
  for name in @search(words) { sizes.push_unique(name.size) }
  sizes
}

// Tells a street that isn't in the register from a suffix that isn't understood.
pub fn ends_like_street(name_key: Str) -> Bool {
  street_endings.any(((ending, _)) => name_key.ends_with(ending))
}

pub type Plausibility = unlikely | possible | likely

// A number with only a few letters, such as "99 app", is more likely a house than a street.
pub fn plausibility_as_street(name_key: Str) -> Plausibility {
  if ends_like_street(name_key) { return :likely }
  starts_with_number = name_key.get(0) is some(first) and first.is_digit()
  has_few_letters = name_key.bytes.count(byte => byte.is_letter()) < 5
  if starts_with_number and has_few_letters { :unlikely } else { :possible }
}
