// All that the adviser has entered for one engraving.
import json { Json }
import ./approval { Approval }
import ./back { Area, Back }
import ./guide { Guide }
import ./holds { Hold }
import ./proof { LetterHeight, Limits }
import ./words { Word }

pub table Style | label: Str | summary: Str {
  even          | "Even"     | "One height, as tall as fits"
  bold          | "Bold"     | "Each line as tall as it can be"
  discreet      | "Discreet" | "As small as can be cut"
}

pub data Job is Json {
  dedication: Text = "",
  raises_ordinals: Bool = false,
  back: Back,
  guides: List<Guide> = [],
  holds: List<Hold> = [],  // These are in the order of their words, and no two share any.
  // These are the ids of held guides, in the order that they were held. It lacks any that were
  // saved before there was such a list.
  hold_order: List<Int> = [],
  limits: Limits = Limits {},
  tallest: LetterHeight = 2400,  // No capital is proposed above this height.
  style: Style = :even,
  approval: Approval? = none,  // This is the latest one, which may be for an earlier proof.
}

// The words of some text, measured as this job would cut them.
pub fn Job.words_of(self, text: Str) -> List<Word> {
  words.split(text, raises_ordinals: @raises_ordinals)
}

pub fn Job.all_words(self) -> List<Word> { @words_of(@dedication) }

pub fn Job.area(self, id: Int) -> edit Area? { @back.areas.first_where(area => area.id == id) }
pub fn Job.guide(self, id: Int) -> edit Guide? { @guides.first_where(guide => guide.id == id) }
pub fn Job.hold_on(self, guide: Int) -> edit Hold? { @holds.first_where(it => it.guide == guide) }
