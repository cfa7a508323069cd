// What dispatchers write, in a long and a short wording for each language.
import json { Json }
import unicode

pub type Language = ja | en

pub fn Language.other(self) -> Language {
  match self {
    :ja => :en
    :en => :ja
  }
}

pub type Phrase = Text
  where it.char_count() <= 300
      and not unicode.trim(it).is_empty()
      and it.chars.all(c => fills_a_cell(c)),
    "must be 1 to 300 characters on one line, with no invisible or combining ones"

// A display draws each character by itself. A line break or an escape code would upset its rows.
fn fills_a_cell(c: Char) -> Bool {
  is_visible = unicode.is_printable(c) and not unicode.is_default_ignorable(c)
  c == '\u{3000}' or (is_visible and unicode.char_width(c) > 0)
}

pub data Wording is Json { long: Phrase, short: Phrase }
pub data Bilingual is Json { ja: Wording, en: Wording }

pub fn Bilingual.of(self, language: Language) -> read Wording {
  match language {
    :ja => @ja
    :en => @en
  }
}

pub type Length = long | short

pub fn Wording.of(self, length: Length) -> Str {
  match length {
    :long => @long
    :short => @short
  }
}
