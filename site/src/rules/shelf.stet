// The designer's work: which outline is open, and her own version of each that she's changed.
import json { Json }
import ./contour { Contour }
import ./overrides { inherit_overrides }
import ./wordmarks { Wordmark }

pub type Source = wordmark(Wordmark) | pasted
pub Source is Json

pub fn Source.title(self) -> Str {
  match self {
    :wordmark(wordmark) => wordmark.title
    :pasted => "Your outline"
  }
}

pub data Version { source: Source, contours: List<Contour> } where contours.size >= 1
pub Version is Json

pub data Shelf { open: Source = :wordmark(:sondel), versions: List<Version> = [] }
pub Shelf is Json

pub fn Shelf.has(self, source: Source) -> Bool { @versions.any(it => it.source == source) }

pub fn Shelf.sources(self) -> List<Source> {
  wordmarks = Wordmark.all.map(it => Source.wordmark(it))
  if @has(:pasted) { wordmarks + [Source.pasted] } else { wordmarks }
}

// The designer's version of an outline, if she has one.
pub spec fn Shelf.version(self, source: Source) -> List<Contour>? {
  @versions.first_where(it => it.source == source)?.contours
}

spec fn Shelf.has_the_others_of(self, earlier: Shelf) -> Bool {
  every source: Source {
    source == @open or identical(@version(source), earlier.version(source))
  }
}

// The outline whose overrides a paste in that source's place would take over. It may be empty.
pub fn Shelf.earlier(self, source: Source) -> List<Contour> {
  claim identical(result, @version(source) else [])

  @versions.first_where(it => it.source == source)?.contours else []
}

// The open outline.
pub fn Shelf.contours(self) -> List<Contour> {
  claim if @version(@open) is some(kept) { identical(result, kept) }

  if @versions.first_where(it => it.source == @open) is some(version) { return version.contours }
  (if @open is :wordmark(wordmark) { wordmark } else { Wordmark.sondel }).contours()
}

// Saves a new version of the open outline.
pub fn Shelf.keep(edit self, contours: [Contour]) {
  claim @open == old @open and @has_the_others_of(old self)
  claim @version(@open) is some(kept) and identical(kept[..], contours)

  @forget()
  @versions.push(Version { source: @open, contours })
}

// Drops the designer's version of the open outline, which brings a wordmark back as it was.
pub fn Shelf.forget(edit self) {
  claim @open == old @open and @has_the_others_of(old self)
  claim @version(@open) is none

  source = @open
  @versions.retain(it => it.source != source)
}

// Opens newly read contours in place of that source's, keeping the overrides that still apply.
pub fn Shelf.replace(edit self, source: Source, contours: [Contour]) {
  claim @open == source and @has_the_others_of(old self)
  claim identical(
    @version(source),
    some(inherit_overrides(contours, (old self).version(source) else [])),
  )

  @open = source
  @keep(inherit_overrides(contours, @earlier(source)))
}

// Opens the outline that isn't as it was in `earlier`, unless that one has gone altogether.
pub fn Shelf.open_what_changed(edit self, earlier: Shelf) {
  claim identical(@versions, old @versions)
  claim every source in old @sources() {
    if (old self).version(source) != earlier.version(source) {
      @version(@open) != earlier.version(@open)
    }
  }

  changed = @sources().first_where(source => {
    @versions.first_where(it => it.source == source)
      != earlier.versions.first_where(it => it.source == source)
  })

  @open = changed else @open
}

// What's saved reads back after a reload, with every point and every override.
pub proof fn saved_work_reads_back(shelf: Shelf) {
  claim identical(json.try_decode<Shelf>(json.encode(shelf)), some(shelf))
}
