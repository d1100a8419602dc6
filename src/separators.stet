// What follows from a text's having none of some separators, when it's split at another.
import ./value { Separator }

pub fn lacks_all(text: Str, separators: [Separator]) -> Bool {
  separators.all(separator => text.find_bytes(separator) is none)
}

pub spec fn completes(lead: [u8], end: [u8], separator: [u8]) -> Bool {
  (lead + end).ends_with(separator)
}

// Returns the rest of each separator whose beginning is at the end of `lead`.
pub fn completions(lead: Str, separators: [Separator]) -> List<Separator> {
  claim every end in result {
    any separator in separators { completes(lead, end, separator) }
  }

  var ends = List<Separator>()
  for separator in separators {
    for cut in 1..separator.size {
      if lead.bytes.ends_with(separator.bytes[..cut]) { ends.push(separator[cut..]) }
    }
  }

  ends
}

pub spec fn follows(whole: [u8], lead: [u8], end: [u8]) -> Bool {
  whole.find_bytes(lead) is some(at) and whole[at + lead.size..].starts_with(end)
}

// A text has any separator that's inside its `lead`, or that begins there and is then completed.
pub proof fn overlaps_are_found(lead: Str, separators: [Separator], ends: [Separator]) {
  claim every whole: Text {
    every separator in separators {
      if whole.bytes.contains(lead.bytes) and lead.bytes.contains(separator.bytes) {
        whole.bytes.contains(separator.bytes)
      }
    }
  }

  claim every whole: Text {
    every end in ends {
      every separator in separators {
        if follows(whole, lead, end) and completes(lead, end, separator) {
          whole.bytes.contains(separator.bytes)
        }
      }
    }
  } by {
    across_the_cut(whole, lead, end, separator)
  }
}

proof fn across_the_cut(whole: [u8], lead: [u8], end: [u8], separator: [u8]) {
  claim if follows(whole, lead, end) and completes(lead, end, separator) {
    whole.contains(separator)
  }

  if follows(whole, lead, end) and whole.find_bytes(lead) is some(at) {
    prove appears_at(whole, lead + end, at)
  }
}

expect completions("é-", ["--", "é-é", "è", "-"]) == ["-", "é"]
