// The types that comments and hosts are generated from.

import ./hosts { Host }
import ./plain_text { ordinary }
import /src/char_tables { Traits }
import /src/people { Person }
import /src/samples { family }
import /src/shows { Emote }

// What comments are made from, with a | between one fragment and the next.
const links = "#|＃|1|2|３|0|号链接|号|#12|3号链接|．5|5."
const mentions = "@|＠|a|Ｂ|é|好|_|.| |@a|@好|@_"
const emotes = "[|]|【|】|doge|比心|[doge]|【比心】"
const emoji = "🇨|🇳|🇨🇳|👍|🏽|{family}|\u{200d}|\u{fe0f}\u{20e3}"
const clutter = "\u{301}|\u{301}\u{301}\u{301}|\u{1161}|\u{93e}|\u{202e}|\u{200b}|\n"

pub const invisible_chars: List<Char> = "\u{200c}\u{fe0f}\u{e0067}\u{e007f}\u{200d}".char_list()

// This is one short of what cleaning keeps, so its neighbors can take it to the limit or past it.
const seven_invisibles: Text = Text.from_chars(invisible_chars) + "\u{200d}\u{200d}"

pub const fragments: List<Text> =
  parts("{links}|{mentions}|{emotes}|{emoji}|{clutter}|{seven_invisibles}")

fn parts(text: Str) -> List<Text> { text.split('|').map(part => copy part) }

type Fragment = Int where 0 <= it < fragments.size

pub type Fragments = List<Fragment> where it.size <= 16

type Invisible = Int where 0 <= it < invisible_chars.size
pub type Invisibles = List<Invisible> where 1 <= it.size <= 10

type Phrase = List<Fragment> where 1 <= it.size <= 3

// A part of a comment. The host is told of some parts, so that its data and the comment often meet.
pub type Part =
  | plain(Phrase)
  | emote(Phrase, u8)
  | link(u64, LinkForm)
  | emoji(Phrase)
  // An @ and the phrase. If the host has a list of people, these are added to it.
  | mention(Phrase, List<Listing>)
  // The fragment's first code point gets these traits.
  | changed(Fragment, Traits)
  | pile(Fragment, Traits)
  | run(Fragment, RunSize)

// With its neighbors, a run may be just short enough to stay, or just too long.
type RunSize = Int where 7 <= it <= 12

// A name that's the first `size` code points of a phrase. There are few ids, so that names share
// them.
pub data Listing { id: SmallId, size: NameSize, spelling: Spelling }
type SmallId = u64 where it < 4
type NameSize = Int where 0 <= it <= 8

// How a listed name differs from what was typed.
pub type Spelling = same | capitals | padded

pub table LinkForm | before: Str | after: Str {
  hash             | "#"         | ""
  suffix           | ""          | "号链接"
  both             | "＃"        | "号链接"
}

pub type Parts = List<Part> where it.size <= 8

pub fn words(phrase: [Fragment]) -> Text { phrase.map(i => fragments[i]).join("") }

// Adds a part to the host's data, and returns its text.
pub fn add_part(edit host: Host, part: Part) -> Text {
  match part {
    :plain(phrase) => words(phrase)
    :emote(phrase, width) => {
      host.emotes.push(Emote { id: u64(host.emotes.size + 1), name: words(phrase), width })
      "【{words(phrase)}]"
    }
    :link(number, form) => {
      host.products.push(number)
      "{form.before}{number}{form.after}"
    }
    :emoji(phrase) => {
      host.emoji.push(words(phrase))
      words(phrase)
    }
    :mention(phrase, listings) => {
      for Listing { id, size, spelling } in listings {
        name = Text.from_chars(words(phrase).char_list().first_items(size))
        if edit host.people is some(listed) {
          listed.push(Person { id, name: respell(name, spelling).bytes })
        }
      }

      "@{words(phrase)}"
    }
    :changed(i, traits) | :pile(i, traits) => {
      host.changed[fragments[i].char_list()[0]] = traits
      fragments[i].repeat(if part is :pile(_, _) { 9 } else { 1 })
    }
    :run(i, size) => fragments[i].repeat(size)
  }
}

fn respell(name: Str, spelling: Spelling) -> Text {
  match spelling {
    :same => name
    :capitals => ordinary(name).replace("\u{fe0f}", "").upper_ascii()
    :padded => "\u{3000}\u{202e}{name}\u{fe0f}\n"
  }
}
