part of shows

pub spec fn Show.all_emotes(self) -> [Emote] { @emotes.values() }
