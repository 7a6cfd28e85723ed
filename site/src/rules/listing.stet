// What the list of warnings names for a frame's hatching.
import ./narrow { Flag }
import ./scene { Source, Stretch }

fn is_flagged(source: Source, flags: [Flag]) -> Bool {
  flags.any(flag => source == :shape(flag.shape))
}

// Takes one frame's marks and flags. A shape that's flagged there is in the list already.
pub fn hatched_sources(marks: [Stretch], flags: [Flag]) -> Set<Source> {
  claim every source: Source {
    result.has(source)
      == (marks.any(mark => mark.sources.has(source)) and not is_flagged(source, flags))
  }

  // She never has to hunt: each hatched place is listed under something that shows there.
  claim every mark in marks {
    mark.sources.any(source => result.has(source))
      or flags.any(flag => mark.sources.has(:shape(flag.shape)))
  }

  unflagged(Set.of(marks.flat_map(mark => mark.sources)), flags)
}

// Those of the sources that have no flag.
pub fn unflagged(sources: Set<Source>, flags: [Flag]) -> Set<Source> {
  claim every source: Source {
    result.has(source) == (sources.has(source) and not is_flagged(source, flags))
  }

  sources.filter(source => not is_flagged(source, flags))
}
