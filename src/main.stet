// The command: reads the charts, saves the pictures and prints the summary.
import cli
import io
import system
import ./chart
import ./diagram
import ./motif
import ./overview
import ./pattern
import ./plan
import ./region { Region, Shape }
import ./summary

type StitchCount = Int where it >= 0, "can't be negative"

// Repeats a line motif over a region, and plans reversible needle routes for it.
data Options {
  motif: cli.File,                // a chart of one repeat
  shape: Shape?,                  // fill a rectangle, oval, diamond or heart, sized in squares
  region: cli.File?,              // or fill the squares that this chart marks with #
  min_stitches: StitchCount = 1,  // drop the parts that have fewer stitches than this
  out: cli.File,                  // the folder for the pictures
} where (shape is none) != (region is none), "give either --shape or --region"

Options is cli.Cli {
  motif as "MOTIF",
  shape as "-s --shape NAME:WxH",
  region as "-r --region FILE",
  min_stitches as "-m --min-stitches N",
  out as "-o --out FOLDER"
}

// Why a run failed, with the message for the user.
type Failure = bad_input(Text) | not_saved(Text)

fn read_chart<T: Owned>(file: cli.File, parse: fn(Str) -> T fails chart.Mistake) -> T {
  text = io.read_text(file.path()) catch e { fail Failure.bad_input(e.unquoted()) }
  parse(text) catch mistake { fail Failure.bad_input("{file.text()}: {mistake}") }
}

fn chosen_region(options: Options) -> Region {
  if options.shape is some(shape) { return shape.region() }
  read_chart(options.region else panic("Options has a shape or a region"), region.parse)
}

fn run(options: Options) {
  repeat = read_chart(options.motif, motif.parse)
  area = chosen_region(options)
  planned = plan.make(pattern.fill(repeat, area), options.min_stitches)
  folder = options.out.path()
  {
    io.make_folders(folder)
    io.save("{folder}/pattern.svg", overview.pattern(area, planned))
    io.save("{folder}/map.svg", overview.map(area, planned))
    for index, journey in planned.journeys {
      io.save("{folder}/journey-{(index + 1).zero_pad(3)}.svg", diagram.draw(index, journey))
    }

    io.write_stdout(summary.text(planned))
  } catch e {
    fail Failure.not_saved(e.unquoted())
  }
}

fn main() -> u8 {
  options = cli.read<Options>("blackwork") catch e { return cli.report(e) }
  run(options) catch failure {
    return match failure {
      :bad_input(message) => io.report(2, "blackwork: {system.unquoted_line(message)}")
      :not_saved(message) => io.report(1, "blackwork: {system.unquoted_line(message)}")
    }
  }

  0
}
