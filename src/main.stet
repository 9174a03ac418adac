import cli
import io
import system
import ./comparison { Compared, Zoned }
import ./cutoffs { Cutoffs }
import ./export { Sheet }
import ./profile { Scale }
import ./rings { RingCount }
import ./section { Plan }
import ./specimen { Refused, Specimen }
import ./stretches { StretchCount }
import ./zones { Percentage, Zoning }

// Measures how solid a fossil bone is, at several brightness cutoffs for bone.
//
// A specimen is a folder that has slices/, outlines/ and damage/, with pictures in each.
data Options {
  cutoffs: Cutoffs,  // the least brightness that's bone, as in 90,110,130 or 90-150/15
  command: Command,
}

type Command =
  | profile(specimen: cli.File, Profile)  // print profiles from core to surface and along the rib
  | compare(specimens: Several, Compare)  // say which specimens are more compact at every cutoff

type Several = List<cli.File> where it.size >= 2, "needs two specimens or more"

const default_rings = 10
const default_max_damage = 5

data Profile {
  rings: RingCount = default_rings,  // how many rings lie between the center and the surface
  stretches: StretchCount?,  // cut the rib into this many stretches, with a row for each
  pixel_mm: PixelSize?,  // a pixel's side in millimeters. Without it, lengths are in pixels
  csv: Sheet?,  // print CSV with a row for each slice, or each of its rings, at each cutoff
}

data Compare {
  stretches: StretchCount?,  // compare this many stretches, over the zones that all specimens share
  rings: RingCount?,  // how many zones each stretch has from core to surface, 10 by default
  max_damage: Percentage?,  // the percentage of a shared zone that may be damaged, 5 by default
  rank: Bool,  // rank the specimens in one line, with sentences only for pairs that share a rank
}
  where rings is none or stretches is not none, "--rings needs --stretches",
    max_damage is none or stretches is not none, "--max-damage needs --stretches"

type PixelSize = F64 where 1e-6 <= it <= 1000.0, "must be from 0.000001 to 1000"

Options is cli.Cli { cutoffs as "-c --cutoffs LIST", command as "COMMAND" }

Profile is cli.Cli {
  rings as "--rings N", stretches as "--stretches N", pixel_mm as "--pixel-mm MM", csv as "--csv"
}

Compare is cli.Cli {
  stretches as "--stretches N",
  rings as "--rings N",
  max_damage as "--max-damage P",
  rank as "--rank"
}

// Nothing is printed until every slice has been measured.
fn run(options: Options) {
  cutoffs = options.cutoffs.values
  match options.command {
    :profile(folder, wanted) => {
      rib = specimen.measure(folder.path(), plan_for(wanted, cutoffs))
      cut = wanted.stretches.map(count => stretches.cut(rib, count))
      scale = if wanted.pixel_mm is some(pixel) { Scale { unit: "mm", pixel } } else { Scale {} }
      if wanted.csv is some(sheet) {
        export.print(sheet, rib, cut, cutoffs, scale)
      } else {
        Stdout.write(profile.report(rib, cut, cutoffs, scale))
      }
    }
    :compare(folders, wanted) => if wanted.zoning() is some(zoning) {
      Stdout.write(compare_by_stretch(folders, cutoffs, zoning, wanted.rank))
    } else {
      Stdout.write(compare(folders, cutoffs, wanted.rank))
    }
  }
}

// Only what's printed is measured.
fn plan_for(wanted: Profile, cutoffs: [u16]) -> Plan {
  Plan {
    cutoffs,
    ring_count: if wanted.csv == :slices { 1 } else { wanted.rings },
    wants_moments: wanted.csv != :rings,
  }
}

fn Compare.zoning(self) -> Zoning? {
  Zoning {
    stretch_count: try @stretches,
    ring_count: @rings else default_rings,
    max_damage: @max_damage else default_max_damage,
  }
}

fn compare(folders: Several, cutoffs: [u16], wants_ranking: Bool) -> Text {
  // Each name is reported with the pooled counts of its own folder, at the cutoffs that were given,
  // and with the slices that aren't in them.
  claim before comparison.report(named, tested, _, is_ranked) {
    tested == cutoffs
      and is_ranked == wants_ranking
      and named.size == folders.size
      and every i, entry in named {
        entry.name == folders[i].text() and any specimen.measure(path, plan) returned rib {
          path == folders[i].path()
            and plan.cutoffs == cutoffs
            and rib.is_total(entry.pooled)
            and rib.is_left_out(entry.left_out)
        }
      }
  }

  var compared = List<Compared>(), first_white: u16? = none
  for folder in folders {
    rib = specimen.measure(folder.path(), Plan { cutoffs, ring_count: 1, wants_moments: false })

    check_white(folders[0].text(), edit first_white, folder.text(), rib)
    compared.push(Compared { name: folder.text(), pooled: rib.total(), left_out: rib.left_out() })
  }

  comparison.report(compared, cutoffs, none, wants_ranking)
}

fn compare_by_stretch(
  folders: Several,
  cutoffs: [u16],
  zoning: Zoning,
  wants_ranking: Bool,
) -> Text {
  // Each name is reported with the zones of its own folder, and with the slices that are left out.
  claim before comparison.report_by_stretch(named, tested, used, is_ranked) {
    tested == cutoffs
      and is_ranked == wants_ranking
      and used == zoning
      and named.size == folders.size
      and every i, entry in named {
        entry.name == folders[i].text() and any specimen.measure(path, plan) returned rib {
          path == folders[i].path()
            and plan.cutoffs == cutoffs
            and plan.ring_count == zoning.ring_count
            and entry.zones.are_of(rib, stretches.cut(rib, zoning.stretch_count))
            and rib.is_left_out(entry.left_out)
        }
      }
  }

  var compared = List<Zoned>(), first_white: u16? = none
  for folder in folders {
    rib = specimen.measure(folder.path(), Plan {
      cutoffs,
      ring_count: zoning.ring_count,
      wants_moments: false,
    })

    check_white(folders[0].text(), edit first_white, folder.text(), rib)
    pooled = zones.of(rib, stretches.cut(rib, zoning.stretch_count))
    compared.push(Zoned { name: folder.text(), zones: pooled, left_out: rib.left_out() })
  }

  comparison.report_by_stretch(compared, cutoffs, zoning, wants_ranking)
}

// The first specimen sets the value for white, which the others have to match.
fn check_white(first_name: Str, edit first_white: u16?, name: Str, rib: Specimen) {
  white = first_white else rib.white()
  specimen.check_same_white(name, rib.white(), first_name, white)
  first_white = white
}

// Prints the message on standard error, with any control characters escaped, and returns the code.
fn report_error(exit_code: u8, message: Str) -> u8 {
  io.report(exit_code, "bonefold: {system.unquoted_line(message)}")
}

fn main() -> u8 {
  options = cli.read<Options>("bonefold", reject_repeats: true) catch e { return cli.report(e) }
  run(options) catch e {
    return match e {
      Refused(refused) => report_error(1, "{refused.path}: {refused.reason}")
      io.Error(failure) => report_error(1, failure.unquoted())
    }
  }

  // With nothing more to add, this just fails if any of the output was lost.
  io.with_stdout(_ => {}) catch e {
    return report_error(3, "the output is incomplete: {e.text()}")
  }

  0
}
