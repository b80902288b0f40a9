// The designer's work: which outline is open, and her own version of each that she's changed.
import json { Json }
import ./calls/carrying { carry_calls_over }
import ./calls/setting { with_call }
import ./contour { Contour, Verdict }
import ./mending/comebacks { Origin, origin_of }
import ./mending/mended_outline { MendedOutline }
import ./mending/mended_paste { mend_paste }
import ./mending/terms { Terms }
import ./wordmarks { Wordmark }

pub type Source = wordmark(Wordmark) | pasted
pub Source is Json

pub fn Source.title(self) -> Str {
  match self {
    :wordmark(wordmark) => wordmark.title
    :pasted => "Your outline"
  }
}

// It has an origin if it's a mended paste in which only her calls have changed.
pub data Version { source: Source, contours: List<Contour>, origin: Origin? = none }
  where contours.size >= 1

pub Version is Json

pub data Shelf { open: Source = :wordmark(:sondel), versions: List<Version> = [] }
pub Shelf is Json

pub fn Shelf.has(self, source: Source) -> Bool { @versions.any(it => it.source == source) }

pub fn Shelf.sources(self) -> List<Source> {
  wordmarks = Wordmark.all.map(it => Source.wordmark(it))
  if @has(:pasted) { wordmarks + [Source.pasted] } else { wordmarks }
}

// The designer's version of an outline, if she has one.
pub spec fn Shelf.version(self, source: Source) -> List<Contour>? {
  @versions.first_where(it => it.source == source)?.contours
}

spec fn Shelf.has_the_others_of(self, earlier: Shelf) -> Bool {
  every source: Source {
    source == @open or identical(@version(source), earlier.version(source))
  }
}

// The outline whose calls a paste in that source's place would take over. It may be empty.
fn Shelf.earlier(self, source: Source) -> List<Contour> {
  claim identical(result, @version(source) else [])

  @versions.first_where(it => it.source == source)?.contours else []
}

fn Shelf.origin(self, source: Source) -> Origin? {
  (try @versions.first_where(it => it.source == source)).origin
}

// The open outline.
pub fn Shelf.contours(self) -> List<Contour> {
  claim if @version(@open) is some(kept) { identical(result, kept) }

  if @versions.first_where(it => it.source == @open) is some(version) { return version.contours }
  (if @open is :wordmark(wordmark) { wordmark } else { Wordmark.sondel }).contours()
}

// Saves a new version of the open outline.
pub fn Shelf.keep(edit self, contours: [Contour], origin: Origin? = none) {
  claim @open == old @open and @has_the_others_of(old self)
  claim @version(@open) is some(kept) and identical(kept[..], contours)

  @forget()
  @versions.push(Version { source: @open, contours, origin })
}

// Sets the call on one joint of the open outline, or with none hands it back to the geometry.
pub fn Shelf.call(edit self, number: Int, verdict: Verdict?) {
  claim @open == old @open and @has_the_others_of(old self)

  @keep(@contours().map(it => with_call(it, number, verdict)), origin: @origin(@open))
}

// Drops the designer's version of the open outline, which brings a wordmark back as it was.
pub fn Shelf.forget(edit self) {
  claim @open == old @open and @has_the_others_of(old self)
  claim @version(@open) is none

  source = @open
  @versions.retain(it => it.source != source)
}

// Opens newly read contours in place of that source's, keeping the calls that still apply.
pub fn Shelf.replace(edit self, source: Source, contours: [Contour]) {
  claim @open == source and @has_the_others_of(old self)
  claim identical(
    @version(source),
    some(carry_calls_over(contours, (old self).version(source) else [])),
  )

  @open = source
  @keep(carry_calls_over(contours, @earlier(source)))
}

// What a mended paste in that source's place would give.
pub fn Shelf.mend_over(self, source: Source, pasted: [Contour], terms: Terms) -> MendedOutline {
  mend_paste(pasted, @earlier(source), terms, origin: @origin(source))
}

// A mended paste has its calls already, so it's saved just as it is.
pub fn Shelf.replace_mended(edit self, source: Source, paste: MendedOutline) {
  claim @open == source and @has_the_others_of(old self)
  claim identical(@version(source), some(paste.contours))

  @open = source
  @keep(paste.contours, origin: origin_of(paste))
}

// Opens the outline that isn't as it was in `earlier`, unless that one has gone altogether.
pub fn Shelf.open_what_changed(edit self, earlier: Shelf) {
  claim identical(@versions, old @versions)
  claim every source in old @sources() {
    if (old self).version(source) != earlier.version(source) {
      @version(@open) != earlier.version(@open)
    }
  }

  changed = @sources().first_where(source => {
    @versions.first_where(it => it.source == source)?.contours
      != earlier.versions.first_where(it => it.source == source)?.contours
  })

  @open = changed else @open
}

// What's saved reads back after a reload, with every point and every call.
pub proof fn saved_work_reads_back(shelf: Shelf) {
  claim identical(json.try_decode<Shelf>(json.encode(shelf)), some(shelf))
}
