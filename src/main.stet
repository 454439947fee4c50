// The command: reads the charts, saves the pictures and prints the summary.
import cli
import io
import system
import ./chart
import ./grid { Stitch }
import ./motif
import ./output
import ./pattern
import ./plan
import ./region { Region, Shape }
import ./seal
import ./summary
import ./thread { Count, Gauge, Spare, Thread, ThreadLength }

// A file is removed only after its seal was found intact, and nothing can write over one.
claim before io.Folder.remove(_, name, _) { seal.is_intact(name, _) returned true }

claim never uses files except [
  files.read,
  io.make_folders,
  io.Folder.open_to_edit,
  io.Folder.lock,
  io.Folder.sync,
  io.Folder.remove,
  io.Folder.save_new,
]

const default_spare = 15

type StitchCount = Int where it >= 0, "can't be negative"

// Repeats a line motif over a region, and plans reversible needle routes for it.
data Options {
  motif: cli.File,                // a chart of one repeat
  shape: Shape?,                  // fill a rectangle, oval, diamond or heart, sized in squares
  region: cli.File?,              // or fill the squares that this chart marks with #
  outline: Bool,                  // sew a line around the edge of the shape or region too
  min_stitches: StitchCount = 1,  // drop the parts that have fewer stitches than this
  count: Count?,                  // give lengths for fabric with this many squares to the inch
  thread: ThreadLength?,          // split the parts that need a longer thread than this
  spare: Spare?,                  // to cover ends, needle and fabric's thickness (15 by default)
  out: cli.File,                  // the folder for the pictures
}
  where (shape is none) != (region is none), "give either --shape or --region",
    thread is none or count is not none, "--thread needs --count",
    spare is none or count is not none, "--spare needs --count"

Options is cli.Cli {
  motif as "MOTIF",
  shape as "-s --shape NAME:WxH",
  region as "-r --region FILE",
  outline as "--outline",
  min_stitches as "-m --min-stitches N",
  count as "--count N",
  thread as "--thread CM",
  spare as "--spare CM",
  out as "-o --out FOLDER"
}

type BadInput { message: Text }

fn read_chart<T: Owned>(file: cli.File, parse: fn(Str) -> T fails chart.Mistake) -> T {
  text = io.read_text(file.path()) catch e { fail BadInput { message: e.unquoted() } }
  parse(text) catch mistake { fail BadInput { message: "{file.text()}: {mistake}" } }
}

fn chosen_region(options: Options) -> Region {
  if options.shape is some(shape) { return shape.region() }
  read_chart(options.region else panic("Options has a shape or a region"), region.parse)
}

fn chosen_gauge(options: Options) -> Gauge? {
  Gauge { count: try options.count, spare: options.spare else default_spare }
}

fn chosen_thread(options: Options) -> Thread? {
  Thread(try chosen_gauge(options), try options.thread) catch short {
    fail BadInput {
      message: "--thread is too short for one diagonal stitch, which takes {short.shortest} cm",
    }
  }
}

fn run(options: Options) {
  gauge = chosen_gauge(options)
  thread = chosen_thread(options)
  repeat = read_chart(options.motif, motif.parse)
  area = chosen_region(options)
  outline = if options.outline { pattern.outline(area) } else { Set<Stitch>() }
  planned = plan.make(pattern.fill(repeat, area), options.min_stitches, thread, outline)
  output.save(options.out.path(), area, planned, gauge)
  io.write_stdout(summary.text(planned, gauge))
}

fn report(exit_code: u8, message: Str) -> u8 {
  io.report(exit_code, "blackwork: {system.unquoted_line(message)}")
}

fn report_in_the_way(paths: [Text]) -> u8 {
  advice = "this isn't a picture as a run saved it, so move it or choose another folder"
  for path in paths { _ = report(2, "{path}: {advice}") }
  2
}

fn main() -> u8 {
  options = cli.read<Options>("blackwork") catch e { return cli.report(e) }
  run(options) catch failure {
    return match failure {
      BadInput(bad) => report(2, bad.message)
      output.InTheWay(found) => report_in_the_way(found.paths)
      io.Error(e) => report(1, e.unquoted())
    }
  }

  0
}
