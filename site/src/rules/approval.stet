// A customer approves one exact proof, and the approval is worth nothing for any other.
import codec
import json { Json }
import sha256
import unicode
import ./alphabet { is_lacking }
import ./paths
import ./proof { Proof }

pub data Approval is Json { name: Text, at: Moment, fingerprint: Text }

pub type Refusal = no_name | lacking_characters

pub fn approve(proof: Proof, name: Str, at: Moment) -> Approval {
  claim succeeds == (can_be_cut(proof) and not unicode.trim(name).is_empty())

  // Nobody can approve a proof that has a crossed box in it.
  claim if succeeds {
    every run in proof.runs {
      every letter in run.letters { not is_lacking(letter.character) }
    }
  }

  claim if succeeds { result.covers(proof) }

  if not can_be_cut(proof) { fail Refusal.lacking_characters }
  if unicode.trim(name).is_empty() { fail Refusal.no_name }
  Approval { name: unicode.trim(name), at, fingerprint: fingerprint(proof) }
}

pub fn can_be_cut(proof: Proof) -> Bool {
  proof.runs.all(run => run.letters.all(letter => not is_lacking(letter.character)))
}

pub fn Approval.covers(self, proof: Proof) -> Bool { @fingerprint == fingerprint(proof) }

// An approval stands only while the proof is the one that it was given for.
pub fn standing(approval: Approval?, proof: Proof?) -> Approval? {
  claim if approval is some(given) and proof is some(shown) and given.covers(shown) {
    result == approval
  } else {
    result is none
  }

  if (try approval).covers(try proof) { approval } else { none }
}

// This is taken from the strokes themselves. So a saved approval also lapses if a later version of
// the page would draw the same job differently.
fn fingerprint(proof: Proof) -> Text {
  strokes = proof.runs.map(run => paths.of_letters(run.letters)).join("")
  facts = [
    json.encode(proof.dedication.trim()),
    // Round ends go unmentioned, as in the approvals that were saved before bars had a choice.
    json.encode(proof.back).replace(`,"ends":"round"`, ""),
    json.encode(proof.limits),
    strokes,
  ]
  codec.hex(sha256.sha256(facts.join("\n")))
}

// A short code that's printed on the customer's proof and on the engraver's sheet, to pair them.
pub fn code_of(proof: Proof) -> Text {
  digits = fingerprint(proof).upper_ascii()
  "{digits.first_bytes(4)}-{digits[4..8]}"
}
