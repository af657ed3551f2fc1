// The command's options, and the job that they ask for. The comments on Options are the --help.
import cli
import ./curve { Curve, Range }
import ./excursion { Target }
import ./isotherm { Isotherm }
import ./model { Design, NonNegative, Positive }
import ./search { PackGrams, Packs, Search }
import ./simulation { Start }
import ./timeline { Interval }

pub type Rh = F64 where 0.0 <= it <= 100.0, "must be from 0 to 100"

pub data Numbers { values: List<F64> }

pub Numbers is Shown {
  fn text(self) -> Text { @values.map(value => "{value}").join(",") }
}

pub Numbers is FromText {
  misfit = "has to be a number, or for a search a list such as 45,47.5,50"

  fn read(text: Str) -> Numbers? {
    var values = List<F64>()
    for part in text.split(',') { values.push(try part.to_float()) }
    Numbers { values }
  }
}

pub type Conditionings = Numbers
  where it.values.all(rh => 0.0 <= rh <= 100.0), "must be from 0 to 100",
    it.values.size <= 10, "can't list more than ten conditionings",
    it.values.all(rh => it.values.count(other => other == rh) == 1), "can't repeat a conditioning"

// Simulates the humidity in a display case that's buffered by silica gel.
pub data Options {
  room: cli.File,  // the room's history, with columns hours and rh (%)
  isotherm: cli.File,  // the gel's isotherm, with columns rh (%) and water (g per g of dry gel)
  volume: Positive,  // air in the case, in cubic meters
  leak: NonNegative,  // air changes per day
  gel: NonNegative?,  // grams of dry gel (required, except in a search)
  pack: PackGrams?,  // search for the fewest packs that are enough, each with this much dry gel
  max_packs: Packs?,  // how many packs fit in the case, for a search
  exchange: NonNegative,  // the gel's exchange rate, per hour
  saturation: Positive,  // grams of water per cubic meter of saturated air: 17.3 at 20 C
  safe_low: Rh,  // the lowest safe humidity
  safe_high: Rh,  // the highest safe humidity
  // hours from the room's first reading until the case is judged. With --gel-rh, --air-rh is needed
  // if this is above 0
  settle: NonNegative = 0.0,
  air_rh: Rh?,  // the air's humidity at the start (default: --gel-rh, or the room's first)
  // the humidity that the gel is conditioned to (default: the air's). A search needs it, and takes
  // a list such as 45,47.5,50
  gel_rh: Conditionings?,
  every: Interval?,  // hours between the table's rows (default: enough for about a screenful)
  csv: Bool,         // print the table as CSV, and the summary on standard error
} where safe_low < safe_high, "--safe-low must be below --safe-high"

pub Options is cli.Cli {
  room as "--room CSV",
  isotherm as "--isotherm CSV",
  volume as "--volume M3",
  leak as "--leak PER_DAY",
  gel as "--gel GRAMS",
  pack as "--pack GRAMS",
  max_packs as "--max-packs N",
  exchange as "--exchange PER_HOUR",
  saturation as "--saturation G_PER_M3",
  safe_low as "--safe-low RH",
  safe_high as "--safe-high RH",
  settle as "--settle HOURS",
  air_rh as "--air-rh RH",
  gel_rh as "--gel-rh RH"
}

pub fn Options.target(self) -> Target {
  claim result.range == Range { low: @safe_low, high: @safe_high }
    and result.settle_hours == @settle

  Target { range: Range { low: @safe_low, high: @safe_high }, settle_hours: @settle }
}

pub fn Options.design(self, take isotherm: Isotherm) -> Design {
  Design {
    volume: @volume,
    saturation: @saturation,
    leak_per_day: @leak,
    exchange_per_hour: @exchange,
    isotherm,
  }
}

pub type Job = plain_run(gel_grams: NonNegative, gel_rh: F64?) | search(Search)

// Why options that are each valid don't make a job together.
pub data Mismatch { message: LogLine }

const air_rh_needed: LogLine =
  "--air-rh is needed with --settle and --gel-rh: give the air's humidity when the case is closed"

pub fn Options.job(self) -> Job {
  job: Job = match (@gel, @pack, @max_packs) {
    (some(grams), none, none) => :plain_run(grams, @single_gel_rh())
    (none, some(pack), some(max_packs)) => :search(@search(pack, max_packs))
    (some(_), _, _) => fail Mismatch { message: "--gel can't go with --pack or --max-packs" }
    (none, none, none) => fail Mismatch {
      message: "--gel is needed, or --pack and --max-packs for a search",
    }
    (none, _, _) => fail Mismatch { message: "--pack and --max-packs are needed together" }
  }

  // Air that started like the gel would have nothing to settle from.
  if @settle > 0.0 and @gel_rh is not none and @air_rh is none {
    fail Mismatch { message: air_rh_needed }
  }

  job
}

fn Options.single_gel_rh(self) -> F64? {
  [rh] = (try @gel_rh).values
    else fail Mismatch { message: "--gel-rh can only be a list with --pack and --max-packs" }
  rh
}

fn Options.search(self, pack: PackGrams, max_packs: Packs) -> Search {
  listed = @gel_rh else fail Mismatch { message: "--gel-rh is needed with --pack and --max-packs" }
  Search { pack, max_packs, conditionings: listed.values, air_rh: @air_rh, target: @target() }
}

pub spec fn Options.describes(self, design: Design) -> Bool {
  design.volume == @volume
    and design.saturation == @saturation
    and design.leak_per_day == @leak
    and design.exchange_per_hour == @exchange
}

// The run has any gel and starting humidities that the user gave. It settles from the user's own
// air or the room's, and never from a guess that the air is already like the gel.
pub spec fn Options.asks_for_run(self, gel_grams: F64, record: Curve, start: Start) -> Bool {
  (if @gel is some(given) { gel_grams == given })
    and (if @air_rh is some(rh) { start.air_rh == rh })
    and (if @gel_rh is some(listed) { listed.values.has(start.gel_rh) })
    and if @settle > 0.0 { identical(start.air_rh, @air_rh else record.points[0].y) }
}

// The search is of the user's packs, conditionings, range and settling time. It only settles from
// the user's own air, since with no `air_rh` it would guess that the air is already like the gel.
pub spec fn Options.asks_for_search(self, wanted: Search) -> Bool {
  @pack == wanted.pack
    and @max_packs == wanted.max_packs
    and identical(@gel_rh?.values, wanted.conditionings)
    and identical(@air_rh, wanted.air_rh)
    and wanted.target == @target()
    and if @settle > 0.0 { wanted.air_rh is not none }
}
