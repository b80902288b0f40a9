// The designer's work: which outline is open, and her own version of each that she's changed.
import json { Json }
import ./contour { Contour }
import ./overrides { inherit_overrides }
import ./wordmarks { Wordmark }

pub type Source = wordmark(Wordmark) | pasted
pub Source is Json

pub fn Source.title(self) -> Str {
  match self {
    :wordmark(wordmark) => wordmark.title
    :pasted => "Your outline"
  }
}

pub data Version { source: Source, contours: List<Contour> } where contours.size >= 1
pub Version is Json

pub data Shelf { open: Source = :wordmark(:sondel), versions: List<Version> = [] }
pub Shelf is Json

pub fn Shelf.has(self, source: Source) -> Bool { @versions.any(it => it.source == source) }

pub fn Shelf.sources(self) -> List<Source> {
  wordmarks = Wordmark.all.map(it => Source.wordmark(it))
  if @has(:pasted) { wordmarks + [Source.pasted] } else { wordmarks }
}

// The open outline.
pub fn Shelf.contours(self) -> List<Contour> {
  if @versions.first_where(it => it.source == @open) is some(version) { return version.contours }
  (if @open is :wordmark(wordmark) { wordmark } else { Wordmark.sondel }).contours()
}

// Saves a new version of the open outline.
pub fn Shelf.keep(edit self, contours: [Contour]) {
  @forget()
  @versions.push(Version { source: @open, contours })
}

// Drops the designer's version of the open outline, which brings a wordmark back as it was.
pub fn Shelf.forget(edit self) {
  source = @open
  @versions.retain(it => it.source != source)
}

// Opens newly read contours in place of that source's, keeping the overrides that still apply.
pub fn Shelf.replace(edit self, source: Source, contours: [Contour]) {
  @open = source
  earlier = if @has(source) { @contours() } else { [] }
  @keep(inherit_overrides(contours, earlier))
}
