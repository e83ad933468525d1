// Compares the library with a slow, plain version on generated comments, tables, shows and lists
// of people. The plain version reads the host's data for itself, and takes its visible characters
// from `unicode`.

import unicode

import /comments { tokenize, tokenize_with_people }
import /src/char_tables { Category, CharRange, Tables, Traits }
import /src/cleaning { clean }
import /src/people { People, Person }
import /src/pieces { Line, Piece, Token }
import /src/samples { family, sample_emoji, sample_emotes, sample_products, sample_show }
import /src/shows { Emote, Show }

// What comments are made from, with a | between one fragment and the next.
const links = "#|＃|1|2|３|0|号链接|号|#12|3号链接|．5|5."
const mentions = "@|＠|a|Ｂ|é|好|_|.| |@a|@好|@_"
const emotes = "[|]|【|】|doge|比心|[doge]|【比心】"
const emoji = "🇨|🇳|🇨🇳|👍|🏽|{family}|\u{200d}|\u{fe0f}\u{20e3}"
const clutter = "\u{301}|\u{301}\u{301}\u{301}|\u{1161}|\u{93e}|\u{202e}|\u{200b}|\n"

const invisible_chars: List<Char> = "\u{200c}\u{fe0f}\u{e0067}\u{e007f}\u{200d}".char_list()

// This is one short of what cleaning keeps, so its neighbors can take it to the limit or past it.
const seven_invisibles: Text = Text.from_chars(invisible_chars) + "\u{200d}\u{200d}"

const fragments: List<Text> =
  parts("{links}|{mentions}|{emotes}|{emoji}|{clutter}|{seven_invisibles}")

fn parts(text: Str) -> List<Text> { text.split('|').map(part => copy part) }

type Fragment = Int where 0 <= it < fragments.size

// What the host passes in. `changed` has the code points whose traits differ from the samples'.
data Host {
  changed: Map<Char, Traits>,
  emoji: List<Text>,
  emotes: List<Emote>,
  products: List<u64>,
  people: List<Person>? = none,
}

const sample_host = Host {
  changed: Map(),
  emoji: sample_emoji,
  emotes: sample_emotes,
  products: sample_products,
}

fn Host.traits(self, c: Char) -> Traits { @changed.get(c) else samples.tables.traits(c) }

fn Host.is_sequence(self, text: Text) -> Bool { text.char_count() > 1 and @emoji.has(text) }

fn Host.is_invisible(self, c: Char) -> Bool {
  @traits(c) is Traits { category: :extend | :joiner, width: 0, .. }
}

fn plain_clean(host: Host, raw: Str) -> Text {
  var kept = "", accents = 4, invisibles = 8
  for c in raw.replace("\n", " ").replace("\u{202e}", "").chars {
    Traits { category, width, .. } = host.traits(c)
    if category is :control { continue }
    is_attached = category is :extend | :joiner
    if category is :accent | :linker or (width == 0 and not is_attached) {
      accents += 1
      if accents <= 4 { kept.push_char(c) }
    } else {
      if not is_attached and category is not :spacing_mark { accents = 0 }
      invisibles = if width == 0 { invisibles + 1 } else { 0 }
      if invisibles <= 8 { kept.push_char(c) }
    }
  }

  kept
}

// A code point that really has this category.
table stand_in(category: Category) -> Char {
  :other              => 'a'
  :control            => '\u{200b}'
  :accent             => '\u{301}'
  :linker             => '\u{94d}'
  :extend             => '\u{fe0f}'
  :joiner             => '\u{200d}'
  :spacing_mark       => '\u{93e}'
  :prepend            => '\u{600}'
  :regional_indicator => '🇨'
  :pictograph         => '👨'
  :consonant          => 'क'
  :hangul_l           => '\u{1100}'
  :hangul_v           => '\u{1161}'
  :hangul_t           => '\u{11a8}'
  :hangul_lv          => '\u{ac00}'
  :hangul_lvt         => '\u{ac01}'
}

// `unicode` has its own tables, so it's given stand-ins to group.
fn plain_split(host: Host, text: Str) -> List<Text> {
  chars = text.char_list()
  stand_ins = Text.from_chars(chars.map(c => stand_in(host.traits(c).category)))
  var clusters = List<Text>(), start = 0
  for group in unicode.graphemes(stand_ins) {
    end = start + group.char_count()
    clusters.push(Text.from_chars(chars[start..end]))
    start = end
  }

  clusters
}

fn plain_width(host: Host, cluster: Text) -> Int {
  if host.is_sequence(cluster) { return 2 }
  cluster.char_list().sum(c => Int(host.traits(c).width))
}

fn ordinary(text: Str) -> Text {
  // NFKC would go on to take the ordinary macron apart.
  narrow = text.replace("￣", "¯").char_list().map(c => {
    if c is '！'..='｠' | '￠'..='￦' | '\u{3000}' { unicode.nfkc("{c}") } else { "{c}" }
  })

  narrow.join("").replace("【", "[").replace("】", "]")
}

// A visible character, in ordinary forms.
data PlainCluster {
  text: Text = "",
  base: Text = "",
  // Just the base if the rest is invisibles after it, and otherwise all of the text.
  seen: Text = "",
  is_letter: Bool = false,
  has_width: Bool = false,
}

fn plain_cluster(host: Host, typed: Text) -> PlainCluster {
  chars = typed.char_list()
  base = chars.first_where(c => host.traits(c).category is not :prepend) else chars[chars.size - 1]
  is_letter = host.traits(base).is_letter and not host.is_sequence(typed)
  has_width = plain_width(host, typed) > 0
  looks_like_base = chars[0] == base and chars[1..].all(c => host.is_invisible(c))
  PlainCluster {
    text: ordinary(typed),
    base: ordinary("{base}"),
    seen: ordinary(if looks_like_base { "{base}" } else { typed }),
    is_letter,
    has_width,
  }
}

fn is_ascii_alphanumeric(cluster: PlainCluster) -> Bool {
  cluster.base.get(0) is some(byte) and (byte.is_letter() or byte.is_digit())
}

fn is_latin_alphanumeric(cluster: PlainCluster) -> Bool {
  is_ascii_alphanumeric(cluster)
    or (("\u{c0}" <= cluster.base <= "\u{24f}" or "\u{1e00}" <= cluster.base <= "\u{1eff}")
      and cluster.base is not "×" | "÷")
}

fn at(clusters: [PlainCluster], index: Int) -> PlainCluster {
  clusters.get(index) else PlainCluster {}
}

// What a viewer sees beside a number or a name is the nearest character that takes any room.
fn touches(outward: [PlainCluster], matches: fn(PlainCluster) -> Bool) -> Bool {
  outward.first_where(next => next.has_width or matches(next)) is some(nearest) and matches(nearest)
}

// Reading outward from a number, a viewer sees a dot and then a digit.
fn is_joined_by_dot(outward: [PlainCluster]) -> Bool {
  for digit in 0..outward.size {
    for dot in 0..digit {
      if outward[dot].base == "." and "0123456789".contains(outward[digit].base) {
        others = (copy outward[..dot]) + outward[dot + 1..digit]
        if not others.any(other => other.has_width) { return true }
      }
    }
  }

  false
}

fn text_of(clusters: [PlainCluster]) -> Text { clusters.map(cluster => cluster.text).join("") }

// The last character of an emote or a link may have invisibles attached.
fn seen_text(clusters: [PlainCluster]) -> Text {
  last = clusters.size - 1
  text_of(clusters[..last]) + clusters[last].seen
}

fn plain_link(host: Host, clusters: [PlainCluster], start: Int, end: Int) -> Token? {
  seen = seen_text(clusters[start..end])
  digits = seen.trim_prefix("#").trim_suffix("号链接")
  number = try digits.to_u64()
  if digits == seen or seen.char_count() != end - start { return none }
  if not seen.starts_with("#") and touches(clusters[..start].reversed(), is_ascii_alphanumeric) {
    return none
  }

  if not seen.ends_with("号链接") and touches(clusters[end..], is_ascii_alphanumeric) {
    return none
  }

  before = clusters[..start + seen.count("#")]
  after = clusters[end - 3 * seen.count("号链接")..]
  if is_joined_by_dot(before.reversed()) or is_joined_by_dot(after) { return none }
  if host.products.has(number) { :product(number) } else { none }
}

fn plain_emote(host: Host, clusters: [PlainCluster]) -> Token? {
  [open, .., close] = clusters else return none
  if open.text != "[" or close.seen != "]" { return none }
  found = try host.emotes.first_where(emote => "[{ordinary(emote.name)}]" == seen_text(clusters))
  :emote(found.id)
}

// Returns the longest emote or link that starts at a character, and where it ends.
fn plain_emote_or_link(host: Host, clusters: [PlainCluster], start: Int) -> (Token, Int)? {
  for end in reverse start + 1..clusters.size + 1 {
    found = plain_emote(host, clusters[start..end]) else plain_link(host, clusters, start, end)
    if found is some(token) { return (token, end) }
  }

  none
}

// Returns where the name after the @ at `start` ends, as it's read without a list.
fn plain_name_end(host: Host, clusters: [PlainCluster], start: Int) -> Int {
  var end = start + 1
  while end < clusters.size
      and plain_emote_or_link(host, clusters, end) is not some((:product(_), _)) {
    next = clusters[end]
    is_accent = end > start + 1 and not next.has_width
    if not (next.is_letter or is_accent or next.base is "_" | "-" | "·") { break }
    end += 1
  }

  end
}

// If there's an @ at `start` whose name has no letter or digit, returns where the text that they
// make ends. That takes in an @ directly after the name.
fn plain_emoticon_end(host: Host, clusters: [PlainCluster], start: Int) -> Int? {
  if host.people is not none or clusters[start].text != "@" { return none }
  end = plain_name_end(host, clusters, start)
  if end == start + 1 or clusters[start + 1..end].any(next => next.is_letter) { return none }
  if at(clusters, end).text == "@" { end + 1 } else { end }
}

fn plain_mention(host: Host, clusters: [PlainCluster], start: Int) -> (Token, Int)? {
  if clusters[start].text != "@" { return none }

  end = plain_name_end(host, clusters, start)
  before = at(clusters, start - 1)
  name = text_of(clusters[start + 1..end])
  is_email = (before.is_letter or before.text is "_" | "-" | "+")
    and name.size == name.char_count()
    and at(clusters, end).text == "."
    and is_ascii_alphanumeric(at(clusters, end + 1))
  if end > start + 1 and is_email { return none }
  if host.people is some(listed) { return plain_person(host, listed, clusters, start) }
  if end == start + 1 { none } else { (:mention(name), end) }
}

fn comparable(text: Str) -> Text { ordinary(text).replace("\u{fe0f}", "").lower_ascii() }

// Tries every name at every length.
fn plain_person(
  host: Host,
  listed: [Person],
  clusters: [PlainCluster],
  start: Int,
) -> (Token, Int)? {
  taken = in_emotes_and_links(host, clusters)
  for end in reverse start + 2..min(start + 33, clusters.size) + 1 {
    if taken.any(i => start <= i < end) { continue }
    sides = [clusters[..end].reversed(), copy clusters[end..]]
    if sides.all(outward => touches(outward, is_latin_alphanumeric)) { continue }

    typed = comparable(text_of(clusters[start + 1..end]))
    for person in listed {
      name = comparable(plain_clean(host, person.name.utf8_lossy()))
      if name.trim() == typed and typed != "" { return (:person(person.id), end) }
    }
  }

  none
}

// The positions that emotes and links take when nobody is mentioned.
fn in_emotes_and_links(host: Host, clusters: [PlainCluster]) -> List<Int> {
  var taken = List<Int>()
  for start in 0..clusters.size {
    if not taken.has(start) and plain_emote_or_link(host, clusters, start) is some((_, end)) {
      for i in start..end { taken.push(i) }
    }
  }

  taken
}

// The least that trimming can keep or drop.
data Unit { token: Token, text: Text, width: Size, starts_token: Bool }

fn plain_units(host: Host, cleaned: Str) -> List<Unit> {
  typed = plain_split(host, cleaned)
  clusters = typed.map(cluster => plain_cluster(host, cluster))
  var units = List<Unit>(), start = 0, text_end = 0
  while start < typed.size {
    if plain_emoticon_end(host, clusters, start) is some(end) { text_end = end }
    found = plain_emote_or_link(host, clusters, start) else plain_mention(host, clusters, start)
    (token, end) = if start >= text_end and found is some(both) {
      both
    } else {
      (Token.text, start + 1)
    }

    whole = typed[start..end]
    if token is :text | :mention(_) {
      for i, text in whole {
        starts_token = i == 0 and token is not :text
        units.push(Unit { token, text, width: plain_width(host, text), starts_token })
      }
    } else {
      width = match token {
        :emote(id) => Int(host.emotes.filter(emote => emote.id == id)[0].width)
        else => whole.sum(text => plain_width(host, text))
      }

      units.push(Unit { token, text: whole.join(""), width, starts_token: true })
    }

    start = end
  }

  units
}

fn plain_line(units: [Unit]) -> Line {
  var line = Line { text: "", pieces: [], width: 0 }
  for i, unit in units {
    start = line.text.size
    if i == 0 or unit.starts_token or unit.token != units[i - 1].token {
      line.pieces.push(Piece { token: unit.token, start, end: start, width: 0 })
    }

    edit piece = line.pieces[line.pieces.size - 1]
    piece.end += unit.text.size
    piece.width += unit.width
    line.text.add(unit.text)
    line.width += unit.width
  }

  line
}

// An emote, a link or a person is one unit, and is never dropped.
fn plain_shortened(host: Host, units: [Unit]) -> List<Unit> {
  clusters = plain_split(host, plain_line(units).text)
  var is_extra = List<Bool>()  // For each byte.
  for run in clusters.chunks_by(cluster => copy cluster) {
    for i, cluster in run { is_extra.grow_by(cluster.size, run.size >= 10 and i >= 3) }
  }

  var kept = List<Unit>(), offset = 0
  for unit in units {
    if not (is_extra[offset] and unit.token is :text | :mention(_)) { kept.push(unit) }
    offset += unit.text.size
  }

  kept
}

fn plain_trimmed(host: Host, all: [Unit], max_width: Int) -> Line {
  if plain_line(all).width <= max_width { return plain_line(all) }

  units = plain_shortened(host, all)
  if plain_line(units).width <= max_width { return plain_line(units) }

  ellipsis = Unit { token: :ellipsis, text: "…", width: plain_width(host, "…"), starts_token: true }
  for count in reverse 0..units.size {
    line = plain_line((copy units[..count]) + [ellipsis])
    if line.width <= max_width { return line }
  }

  plain_line([])
}

fn plain_to_notify(units: [Unit]) -> List<u64> {
  var ids = List<u64>()
  for unit in units {
    if unit.token is :person(id) and not ids.has(id) { ids.push(id) }
  }

  ids
}

// Compares the library with the plain version at every width, without a list of people.
fn compare_under_sample_host(raw: Str) {
  units = plain_units(sample_host, plain_clean(sample_host, raw))
  for max_width in 0..=plain_line(units).width {
    comment = tokenize(samples.tables, sample_show, raw, max_width)
    expect comment.full == plain_line(units)
    expect comment.trimmed == plain_trimmed(sample_host, units, max_width)
  }
}

type Fragments = List<Fragment> where it.size <= 16

test "generated comments agree with the plain version" (typed: Fragments) {
  compare_under_sample_host(words(typed))
}

type Invisible = Int where 0 <= it < invisible_chars.size
type Invisibles = List<Invisible> where 1 <= it.size <= 10

// What a viewer can tell of each piece.
fn looks(line: Line) -> List<(Token, Size)> { line.pieces.map(piece => (piece.token, piece.width)) }

// This doesn't use the plain version, which could share a mistake about what a token is.
test "invisibles on the end of every emote and link change nothing that's seen" (
  typed: Fragments,
  attached: Invisibles,
) {
  padding = Text.from_chars(attached.map(i => invisible_chars[i]))
  line = tokenize(samples.tables, sample_show, words(typed), 0).full
  padded = line.pieces.map(piece => {
    ending = if piece.token is :emote(_) | :product(_) { padding } else { "" }
    line.text[piece.start..piece.end] + ending
  })

  expect looks(tokenize(samples.tables, sample_show, padded.join(""), 0).full) == looks(line)
}

test "every three fragments in a row agree with the plain version" {
  set_time_limit(120s)
  for a in fragments {
    for b in fragments {
      for c in fragments { compare_under_sample_host(a + b + c) }
    }
  }
}

test "every ASCII character, in either form, agrees with the plain version around each token" {
  for code in 0x21..=0x7e {
    for form in [code, code + 0xfee0] {
      c = Char.of(u32(form)) else panic("it's a character")
      for raw in [
        "#1{c}",
        "{c}3号链接",
        "#1{c}5",
        "#1.{c}",
        "5{c}3号链接",
        "{c}.3号链接",
        "@a{c}b",
        "{c}@a.b",
        "a@b{c}c",
        "a@b.{c}",
        "{c}doge]",
        "[doge{c}",
      ] {
        compare_under_sample_host(raw)
      }
    }
  }
}

type Phrase = List<Fragment> where 1 <= it.size <= 3

// A part of a comment. The host is told of some parts, so that its data and the comment often meet.
type Part =
  | plain(Phrase)
  | emote(Phrase, u8)
  | link(u64, LinkForm)
  | emoji(Phrase)
  // An @ and the phrase. If the host has a list of people, these are added to it.
  | mention(Phrase, List<Listing>)
  // The fragment's first code point gets these traits.
  | changed(Fragment, Traits)
  | pile(Fragment, Traits)
  | run(Fragment, RunSize)

// With its neighbors, a run may be just short enough to stay, or just too long.
type RunSize = Int where 7 <= it <= 12

// A name that's the first `size` code points of a phrase. There are few ids, so that names share
// them.
data Listing { id: SmallId, size: NameSize, spelling: Spelling }
type SmallId = u64 where it < 4
type NameSize = Int where 0 <= it <= 8

// How a listed name differs from what was typed.
type Spelling = same | capitals | padded

table LinkForm | before: Str | after: Str {
  hash         | "#"         | ""
  suffix       | ""          | "号链接"
  both         | "＃"        | "号链接"
}

type Parts = List<Part> where it.size <= 8

fn words(phrase: [Fragment]) -> Text { phrase.map(i => fragments[i]).join("") }

// Adds a part to the host's data, and returns its text.
fn Host.add(edit self, part: Part) -> Text {
  match part {
    :plain(phrase) => words(phrase)
    :emote(phrase, width) => {
      @emotes.push(Emote { id: u64(@emotes.size + 1), name: words(phrase), width })
      "【{words(phrase)}]"
    }
    :link(number, form) => {
      @products.push(number)
      "{form.before}{number}{form.after}"
    }
    :emoji(phrase) => {
      @emoji.push(words(phrase))
      words(phrase)
    }
    :mention(phrase, listings) => {
      for Listing { id, size, spelling } in listings {
        name = Text.from_chars(words(phrase).char_list().first_items(size))
        if edit @people is some(listed) {
          listed.push(Person { id, name: respell(name, spelling).bytes })
        }
      }

      "@{words(phrase)}"
    }
    :changed(i, traits) | :pile(i, traits) => {
      @changed[fragments[i].char_list()[0]] = traits
      fragments[i].repeat(if part is :pile(_, _) { 9 } else { 1 })
    }
    :run(i, size) => fragments[i].repeat(size)
  }
}

fn respell(name: Str, spelling: Spelling) -> Text {
  match spelling {
    :same => name
    :capitals => ordinary(name).replace("\u{fe0f}", "").upper_ascii()
    :padded => "\u{3000}\u{202e}{name}\u{fe0f}\n"
  }
}

// Builds tables that list the code points of this text.
fn Host.tables_for(self, text: Str) -> Tables {
  chars = Set.of(text.char_list()).keys().sorted()
  Tables.new(chars.map(c => CharRange { first: u32(c), last: u32(c), traits: @traits(c) }), @emoji)
}

// An emote can be used if it has a width, and typing its name gives that emote and nothing else.
fn Host.can_use(self, emote: Emote) -> Bool {
  name = ordinary(emote.name)
  if emote.width == 0 or name.is_empty() or name.has('[') or name.has(']') { return false }
  [unit] = plain_units(self, plain_clean(self, "[{name}]")) else return false
  unit.token == :emote(emote.id)
}

// Builds the show, dropping each emote that can't be used once the library has refused it too.
fn Host.make_show(edit self, tables: Tables) -> Show {
  for emote in replace(edit @emotes, []) {
    @emotes.push(emote)
    if not @can_use(emote) {
      expect Show.new(tables, @emotes, @products) fails _
      _ = @emotes.pop()
    }
  }

  Show.new(tables, @emotes, @products)
}

// Makes a comment and its host from the same parts, and compares the two versions on those.
fn compare_under_generated_host(typed: [Part], ellipsis: Traits, has_list: Bool = false) {
  var host = copy sample_host, raw = ""
  if has_list { host.people = List<Person>() }
  host.changed['…'] = ellipsis
  for part in typed { raw.add(host.add(part)) }
  compare_under_given_host(host, raw)
}

// Builds the library's tables, show and any list from the host's data, and compares the two
// versions.
fn compare_under_given_host(take host: Host, raw: Str) {
  ellipsis = host.traits('…')
  names = (host.people else []).map(person => person.name.utf8_lossy()).join(" ")
  all_text = raw + names + host.emotes.map(emote => emote.name).join("") + "[]… "
  tables = host.tables_for(all_text + ordinary(all_text))
  show = host.make_show(tables)
  room = host.people.map(listed => People.new(tables, listed))
  units = plain_units(host, plain_clean(host, raw))

  // These comments can be thousands of columns wide, so this tries the widths where the answer
  // changes.
  for count in 0..=units.size {
    width = plain_line(units[..count]).width
    for max_width in [width - 1, width, width + ellipsis.width - 1, width + ellipsis.width] {
      comment = match room {
        some(list) => tokenize_with_people(tables, show, list, raw, max_width)
        none => tokenize(tables, show, raw, max_width)
      }

      expect comment.full == plain_line(units)
      expect comment.trimmed == plain_trimmed(host, units, max_width)
      expect comment.to_notify == plain_to_notify(units)
    }
  }
}

test "generated tables and shows agree with the plain version" (typed: Parts, ellipsis: Traits) {
  compare_under_generated_host(typed, ellipsis)
}

test "generated lists of people agree with the plain version" (typed: Parts, ellipsis: Traits) {
  compare_under_generated_host(typed, ellipsis, has_list: true)
}

test "every two fragments after an @, with each start of them listed, agree with the plain version" {
  set_time_limit(120s)
  letter = fragments.find("a") else panic("it's a fragment")
  spelling = each(Spelling.all)
  listings: List<Listing> =
    [1, 2, 3, 4, 5, 6, 7, 8].map(size => Listing { id: u64(size % 4), size, spelling })
  for a in 0..fragments.size {
    for b in 0..fragments.size {
      typed: Parts = [:plain([letter]), :mention([a, b], listings), :plain([letter])]
      compare_under_generated_host(typed, sample_host.traits('…'), has_list: true)
    }
  }
}

test "every Latin letter, and those around them, agrees with the plain version beside a name or a link" {
  (first, last) = each((0xa0, 0x2ff), (0x1df0, 0x1f0f))
  for code in first..=last {
    c = Char.of(u32(code)) else panic("it's a character")
    var host = copy sample_host
    host.people = ["a", "{c}"].map(name => Person { id: u64(name.size), name: name.bytes })
    compare_under_given_host(host, "@a{c} @{c}a #1{c}3号链接")
  }
}

test "a run in or beside any token agrees with the plain version" {
  set_time_limit(120s)
  typed =
    each("[doge]", "[好]", "#10", "10号链接", "@好", "@好好a", "@@", "a@b.c", "#1.5").char_list()
  has_list = each(false, true)
  for i, c in typed {
    for size in [8, 9, 10, 14] {
      raw = Text.from_chars(typed[..i]) + "{c}".repeat(size) + Text.from_chars(typed[i + 1..])
      var host = copy sample_host
      host.emotes.push(Emote { id: 4, name: "好".repeat(10), width: 2 })
      host.products += [10, 10_000_000_000, 1000]
      if has_list {
        names = ["好", "好好a", "@", "好好好好好好好好好好"]
        host.people = names.map(name => Person { id: u64(name.size), name: name.bytes })
      }

      compare_under_given_host(host, raw + raw)
    }
  }
}

test "any fragment may have any category, with or without a width" {
  set_time_limit(120s)
  mention = fragments.find("@") else panic("it's a fragment")
  for i in 0..fragments.size {
    for category in Category.all {
      for (width, is_letter) in [(0, false), (1, true), (255, false)] {
        traits = Traits { category, width: u8(width), is_letter }
        compare_under_generated_host([:plain([mention]), :pile(i, traits), :link(7, :hash)], traits)
      }
    }
  }
}

test "what's attached to any character of an emote or a link may have any traits" {
  typed = each("[doge]", "#12", "3号链接", "#12号链接", "@a#12", "#12.5").char_list()
  traits = Traits { category: each(Category.all), width: each(0, 1), is_letter: false }
  for i in 1..=typed.size {
    var host = copy sample_host
    host.changed['~'] = traits
    for attached in ["~", "\u{fe0f}~", "~\u{fe0f}"] {
      compare_under_given_host(
        host,
        Text.from_chars(typed[..i]) + attached + Text.from_chars(typed[i..]),
      )
    }
  }
}

test "any bytes are cleaned once and for all, and trimmed to fit" (raw: List<u8>, max_width: u8) {
  comment = tokenize(samples.tables, sample_show, raw, max_width)
  expect clean(samples.tables, comment.full.text) == comment.full.text
  expect comment.trimmed.width <= max_width
}
