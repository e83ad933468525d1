// The host's data, as the plain version reads it for itself.

import /src/char_tables { Traits }
import /src/people { Person }
import /src/samples { sample_emoji, sample_emotes, sample_products }
import /src/shows { Emote }

// What the host passes in. `changed` has the code points whose traits differ from the samples'.
pub data Host {
  changed: Map<Char, Traits>,
  emoji: List<Text>,
  emotes: List<Emote>,
  products: List<u64>,
  people: List<Person>? = none,
}

pub const sample_host = Host {
  changed: Map(),
  emoji: sample_emoji,
  emotes: sample_emotes,
  products: sample_products,
}

pub fn Host.traits(self, c: Char) -> Traits { @changed.get(c) else samples.tables.traits(c) }

pub fn Host.is_sequence(self, text: Text) -> Bool { text.char_count() > 1 and @emoji.has(text) }

pub fn Host.is_invisible(self, c: Char) -> Bool {
  @traits(c) is Traits { category: :extend | :joiner, width: 0, .. }
}
