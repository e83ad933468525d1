// Runs a comment through the library and the plain version, and expects the same answers.

import ./generators { Part, add_part }
import ./hosts { Host, sample_host }
import ./plain_lines { plain_line, plain_to_notify, plain_trimmed, plain_units }
import ./plain_text { ordinary, plain_clean }
import /comments { tokenize, tokenize_with_people }
import /src/char_tables { CharRange, Tables, Traits }
import /src/people { People, Person }
import /src/samples { sample_show }
import /src/shows { Emote, Show }

// Compares the library with the plain version at every width, without a list of people.
pub fn compare_under_sample_host(raw: Str) {
  units = plain_units(sample_host, plain_clean(sample_host, raw))
  for max_width in 0..=plain_line(units).width {
    comment = tokenize(samples.tables, sample_show, raw, max_width)
    expect comment.full == plain_line(units)
    expect comment.trimmed == plain_trimmed(sample_host, units, max_width)
  }
}

// Makes a comment and its host from the same parts, and compares the two versions on those.
pub fn compare_under_generated_host(typed: [Part], ellipsis: Traits, has_list: Bool = false) {
  var host = copy sample_host, raw = ""
  if has_list { host.people = List<Person>() }
  host.changed['…'] = ellipsis
  for part in typed { raw.add(add_part(edit host, part)) }
  compare_under_given_host(host, raw)
}

// Builds the library's tables, show and any list from the host's data, and compares the two
// versions.
pub fn compare_under_given_host(take host: Host, raw: Str) {
  ellipsis = host.traits('…')
  names = (host.people else []).map(person => person.name.utf8_lossy()).join(" ")
  all_text = raw + names + host.emotes.map(emote => emote.name).join("") + "[]… "
  tables = tables_for(host, all_text + ordinary(all_text))
  show = make_show(edit host, tables)
  room = host.people.map(listed => People.new(tables, listed))
  units = plain_units(host, plain_clean(host, raw))

  // These comments can be thousands of columns wide, so this tries the widths where the answer
  // changes.
  for count in 0..=units.size {
    width = plain_line(units[..count]).width
    for max_width in [width - 1, width, width + ellipsis.width - 1, width + ellipsis.width] {
      comment = match room {
        some(list) => tokenize_with_people(tables, show, list, raw, max_width)
        none => tokenize(tables, show, raw, max_width)
      }

      expect comment.full == plain_line(units)
      expect comment.trimmed == plain_trimmed(host, units, max_width)
      expect comment.to_notify == plain_to_notify(units)
    }
  }
}

// Builds tables that list the code points of this text.
fn tables_for(host: Host, text: Str) -> Tables {
  chars = Set.of(text.char_list()).keys().sorted()
  Tables.new(
    chars.map(c => CharRange { first: u32(c), last: u32(c), traits: host.traits(c) }),
    host.emoji,
  )
}

// An emote can be used if it has a width, and typing its name gives that emote and nothing else.
fn can_use(host: Host, emote: Emote) -> Bool {
  name = ordinary(emote.name)
  if emote.width == 0 or name.is_empty() or name.has('[') or name.has(']') { return false }
  [unit] = plain_units(host, plain_clean(host, "[{name}]")) else return false
  unit.token == :emote(emote.id)
}

// Builds the show, dropping each emote that can't be used once the library has refused it too.
fn make_show(edit host: Host, tables: Tables) -> Show {
  for emote in replace(edit host.emotes, []) {
    host.emotes.push(emote)
    if not can_use(host, emote) {
      expect Show.new(tables, host.emotes, host.products) fails _
      _ = host.emotes.pop()
    }
  }

  Show.new(tables, host.emotes, host.products)
}
