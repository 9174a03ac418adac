import cli
import io
import system
import ./comparison { Compared, Request }
import ./cutoffs { Cutoffs }
import ./export { Sheet }
import ./measuring
import ./profile { Scale }
import ./refusals { Refused }
import ./rings { RingCount }
import ./section { Plan }
import ./stretches { StretchCount }
import ./zones { Percentage, Zoning }

// Measures how solid a fossil bone is, at several brightness cutoffs for bone.
//
// A specimen is a folder that has slices/, outlines/ and damage/, with pictures in each.
data Options {
  cutoffs: Cutoffs,  // the least brightness that's bone, as in 90,110,130 or 90-150/15
  command: Command,
}

type Command =
  | profile(specimen: cli.File, Profile)  // print profiles from core to surface and along the rib
  | compare(specimens: Several, Compare)  // say which specimens are more compact at every cutoff

type Several = List<cli.File> where it.size >= 2, "needs two specimens or more"

const default_rings = 10
const default_max_damage = 5

data Profile {
  rings: RingCount = default_rings,  // how many rings lie between the center and the surface
  stretches: StretchCount?,  // cut the rib into this many stretches, with a row for each
  pixel_mm: PixelSize?,  // a pixel's side in millimeters. Without it, lengths are in pixels
  csv: Sheet?,  // print CSV with a row for each slice, or each of its rings, at each cutoff
}

data Compare {
  stretches: StretchCount?,  // compare this many stretches, over the zones that all specimens share
  rings: RingCount?,  // how many zones each stretch has from core to surface, 10 by default
  max_damage: Percentage?,  // the percentage of a shared zone that may be damaged, 5 by default
  rank: Bool,  // rank the specimens in one line, with sentences only for pairs that share a rank
}
  where rings is none or stretches is not none, "--rings needs --stretches",
    max_damage is none or stretches is not none, "--max-damage needs --stretches"

type PixelSize = F64 where 1e-6 <= it <= 1000.0, "must be from 0.000001 to 1000"

Options is cli.Cli { cutoffs as "-c --cutoffs LIST", command as "COMMAND" }

Profile is cli.Cli {
  rings as "--rings N", stretches as "--stretches N", pixel_mm as "--pixel-mm MM", csv as "--csv"
}

Compare is cli.Cli {
  stretches as "--stretches N",
  rings as "--rings N",
  max_damage as "--max-damage P",
  rank as "--rank"
}

// Nothing is printed until every slice has been measured.
fn run(options: Options) {
  cutoffs = options.cutoffs.values
  match options.command {
    :profile(folder, wanted) => {
      rib = measuring.measure(folder.path(), plan_for(wanted, cutoffs))
      cut = wanted.stretches.map(count => stretches.cut(rib, count))
      scale = if wanted.pixel_mm is some(pixel) { Scale { unit: "mm", pixel } } else { Scale {} }
      if wanted.csv is some(sheet) {
        export.print(sheet, rib, cut, cutoffs, scale)
      } else {
        Stdout.write(profile.report(rib, cut, cutoffs, scale))
      }
    }
    :compare(folders, wanted) => {
      request = Request { cutoffs, zoning: wanted.zoning(), wants_ranking: wanted.rank }
      Stdout.write(compare(folders, request))
    }
  }
}

// Only what's printed is measured.
fn plan_for(wanted: Profile, cutoffs: [u16]) -> Plan {
  Plan {
    cutoffs,
    ring_count: if wanted.csv == :slices { 1 } else { wanted.rings },
    wants_moments: wanted.csv != :rings,
  }
}

fn Compare.zoning(self) -> Zoning? {
  Zoning {
    stretch_count: try @stretches,
    ring_count: @rings else default_rings,
    max_damage: @max_damage else default_max_damage,
  }
}

fn compare(folders: Several, request: Request) -> Text {
  // Each name is reported with the zones of its own folder, measured as requested, and with the
  // slices that aren't in them.
  claim before Request.report(asked, named) {
    asked == request and named.size == folders.size and every i, entry in named {
      entry.name == folders[i].text() and any measuring.measure(path, plan) returned rib {
        path == folders[i].path()
          and plan.cutoffs == request.cutoffs
          and (if request.zoning is some(zoning) { plan.ring_count == zoning.ring_count })
          and entry.zones.divide(rib, request.zoning)
          and rib.is_left_out(entry.left_out)
      }
    }
  }

  ring_count = request.zoning?.ring_count else 1
  plan = Plan { cutoffs: request.cutoffs, ring_count, wants_moments: false }
  var compared = List<Compared>(), first_white: u16? = none
  for folder in folders {
    rib = measuring.measure(folder.path(), plan)

    // The first specimen sets the value for white, which the others have to match.
    white = first_white else rib.white()
    measuring.check_same_white(folder.text(), rib.white(), folders[0].text(), white)
    first_white = white

    compared.push(Compared {
      name: folder.text(),
      zones: zones.of(rib, request.zoning),
      left_out: rib.left_out(),
    })
  }

  request.report(compared)
}

// Prints the message on standard error, with any control characters escaped, and returns the code.
fn report_error(exit_code: u8, message: Str) -> u8 {
  io.report(exit_code, "bonefold: {system.unquoted_line(message)}")
}

fn main() -> u8 {
  options = cli.read<Options>("bonefold", reject_repeats: true) catch e { return cli.report(e) }
  run(options) catch e {
    return match e {
      Refused(refused) => report_error(1, "{refused.path}: {refused.reason}")
      io.Error(failure) => report_error(1, failure.unquoted())
    }
  }

  // With nothing more to add, this just fails if any of the output was lost.
  io.with_stdout(_ => {}) catch e {
    return report_error(3, "the output is incomplete: {e.text()}")
  }

  0
}
