// What the rounds of fitting work with. A Study stays the same through them, and each changes the
// Plan.
import ./curves { Fit, Guide, Series }
import ./days { PenId }
import ./drops { Drops }
import ./falls { Fall }
import ./findings { Analysis, Finding }
import ./fitted_days { are_series_of, as_read }
import ./hospitals { Hospitals }
import ./lactations { Lactation, are_by_date }
import ./pens { Levels }
import ./slides { Slid }
import ./usual { Factors }

// `slides` has each lactation's allowance for her pens' slides. If it `has_declines`, a cow with
// enough days gets her own.
pub type Study {
  pub readonly herd: [Lactation],
  pub readonly hospitals: Hospitals,
  pub readonly has_declines: Bool,
  slides: List<Slid>,
}
  claim are_by_date(@herd)

// What the next curves are fitted to. Each list has an item for each lactation.
pub data Plan {
  series: List<Series>,
  falls: List<Fall?>,
  guides: List<Guide>?,  // for the cows' own declines, if the study has them
}

pub spec fn Plan.is_for(self, herd: [Lactation]) -> Bool {
  are_series_of(@series, herd) and @falls.size == herd.size
}

fn no_slides(herd: [Lactation]) -> List<Slid> { List.filled(herd.size, Slid {}) }

// `named` has the hospital pens, or is none if they're to be guessed. Slides are only allowed for
// once they're named.
pub fn Study.new(
  herd: [Lactation],
  named: Set<PenId>? = none,
  has_declines: Bool = false,
) -> Study {
  proved require are_by_date(herd)
  claim identical(result.herd, herd) and result.has_declines == has_declines
  claim if named is some(pens) { identical(result.hospitals, :named(pens)) }

  pens = named else return Study {
    herd,
    hospitals: Hospitals.guess(herd),
    has_declines,
    slides: no_slides(herd),
  }

  shapes = curves.shapes_of(herd.map(lactation => as_read(lactation)))
  slid = slides.find(herd, shapes, pens, has_declines)
  Study { herd, hospitals: :named(pens), has_declines, slides: slid }
}

pub fn Study.without_slides(self) -> Study {
  Study {
    herd: @herd,
    hospitals: @hospitals,
    has_declines: @has_declines,
    slides: no_slides(@herd),
  }
}

pub fn Study.without_declines(self) -> Study { Study { ..self, has_declines: false } }

pub fn Study.no_falls(self) -> List<Fall?> { List.filled(@herd.size, none) }

// Finds the pens' levels and the cows' dips under these curves. A cow who has one of the `falls` is
// allowed for a pen that has sunk. The pens' drops are searched for unless they're `known`.
pub fn Study.compare(self, take fit: Fit, falls: [Fall?], known: Drops? = none) -> Analysis {
  claim identical(result.fit, old fit)
  claim result.is_of(@herd) and result.excuses_nobody_in(@hospitals, @herd)

  levels = Levels.find(@herd, fit.curves, @hospitals, known)
  var found = List.filled(@herd.size, Finding.of([]))
  found.parallel_each((at, edit finding) => {
    finding = findings.compare(@herd[at], fit.curves[at], levels, falls[at], @slides[at])
  })

  Analysis { fit, levels, findings: found }
}

// Returns each lactation's sharp fall, going by the shapes and the pens' levels of `last`.
pub fn Study.find_falls(self, last: Analysis, may_recover: Bool) -> List<Fall?> {
  var found = @no_falls()
  found.parallel_each((at, edit fall) => {
    peers = last.fit.groups[Int(@herd[at].age_group())].typical else return
    fall = if @has_declines {
      falls.find_with_decline(@herd[at], peers, last.levels, may_recover)
    } else {
      falls.find(@herd[at], peers, last.levels, may_recover)
    }
  })

  found
}

// Returns what undoes her pen's drops, rises and slides, as `last` found them.
pub fn Study.factors(self, at: Size, last: Analysis, fall: Fall?) -> Factors {
  curve = last.fit.curve_or_shape(at, @herd[at].age_group())
  Factors.find(@herd[at], curve, last.findings[at], fall, last.levels, @slides[at])
}

// Returns the days to fit her next curve to, at her usual level and without her dips in `last`.
pub fn Study.next_series(self, at: Size, last: Analysis, fall: Fall?) -> Series {
  factors = @factors(at, last, fall).at_usual_level(fall)
  fitted_days.next_series(@herd[at], last.findings[at], fall, factors)
}
