import cli
import io
import system
import ./comparison { Compared }
import ./cutoffs { Cutoffs }
import ./export { Sheet }
import ./profile { Scale }
import ./rings { RingCount }
import ./section { Plan }
import ./specimen { Refused }
import ./stretches { StretchCount }

// Measures how solid a fossil bone is, at several brightness cutoffs for bone.
//
// A specimen is a folder that has slices/, outlines/ and damage/, with pictures in each.
data Options {
  cutoffs: Cutoffs,  // the least brightness that's bone, as in 90,110,130 or 90-150/15
  command: Command,
}

type Command =
  | profile(specimen: cli.File, Profile)  // print profiles from core to surface and along the rib
  | compare(specimens: Several)           // say which specimens are more compact at every cutoff

type Several = List<cli.File> where it.size >= 2, "needs two specimens or more"

data Profile {
  rings: RingCount = 10,  // how many rings lie between the center and the surface
  stretches: StretchCount?,  // cut the rib into this many stretches, with a row for each
  pixel_mm: PixelSize?,  // a pixel's side in millimeters. Without it, lengths are in pixels
  csv: Sheet?,  // print CSV with a row for each slice, or each of its rings, at each cutoff
}

type PixelSize = F64 where 1e-6 <= it <= 1000.0, "must be from 0.000001 to 1000"

Options is cli.Cli { cutoffs as "-c --cutoffs LIST", command as "COMMAND" }

Profile is cli.Cli {
  rings as "--rings N", stretches as "--stretches N", pixel_mm as "--pixel-mm MM", csv as "--csv"
}

// Nothing is printed until every slice has been measured.
fn run(options: Options) {
  levels = options.cutoffs.values
  match options.command {
    :profile(folder, wanted) => {
      rib = specimen.measure(folder.path(), plan_for(wanted, levels))
      cut = wanted.stretches.map(count => stretches.cut(rib, count))
      scale = if wanted.pixel_mm is some(pixel) { Scale { unit: "mm", pixel } } else { Scale {} }
      if wanted.csv is some(sheet) {
        export.print(sheet, rib, cut, levels, scale)
      } else {
        Stdout.write(profile.report(rib, cut, levels, scale))
      }
    }
    :compare(folders) => Stdout.write(compare(folders, levels))
  }
}

// Only what's printed is measured.
fn plan_for(wanted: Profile, levels: [u16]) -> Plan {
  Plan {
    cutoffs: levels,
    ring_count: if wanted.csv == :slices { 1 } else { wanted.rings },
    wants_moments: wanted.csv != :rings,
  }
}

fn compare(folders: Several, levels: [u16]) -> Text {
  // Each name is reported with the pooled counts of its own folder, at the cutoffs that were given,
  // and with the slices that aren't in them.
  claim before comparison.report(named, tested) {
    tested == levels and named.size == folders.size and every i, entry in named {
      entry.name == folders[i].text() and any specimen.measure(path, plan) returned rib {
        path == folders[i].path()
          and plan.cutoffs == levels
          and rib.is_total(entry.pooled)
          and rib.is_left_out(entry.left_out)
      }
    }
  }

  var compared = List<Compared>(), first_white: u16? = none
  for folder in folders {
    rib = specimen.measure(folder.path(), Plan {
      cutoffs: levels,
      ring_count: 1,
      wants_moments: false,
    })

    white = first_white else rib.white()
    specimen.check_same_white(folder.text(), rib.white(), folders[0].text(), white)
    first_white = white
    compared.push(Compared { name: folder.text(), pooled: rib.total(), left_out: rib.left_out() })
  }

  comparison.report(compared, levels)
}

// Prints the message on standard error, with any control characters escaped, and returns the code.
fn report_error(exit_code: u8, message: Str) -> u8 {
  io.report(exit_code, "bonefold: {system.unquoted_line(message)}")
}

fn main() -> u8 {
  options = cli.read<Options>("bonefold", reject_repeats: true) catch e { return cli.report(e) }
  run(options) catch e {
    return match e {
      Refused(refused) => report_error(1, "{refused.path}: {refused.reason}")
      io.Error(failure) => report_error(1, failure.unquoted())
    }
  }

  // With nothing more to add, this just fails if any of the output was lost.
  io.with_stdout(_ => {}) catch e {
    return report_error(3, "the output is incomplete: {e.text()}")
  }

  0
}
