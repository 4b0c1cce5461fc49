// manifest-differ adopt --tree FOLDER --manifest FILE [--temp PATTERN]... [--quiet DURATION]
import cli
import io
import manifest/temporary
import watch/tree { Tree }
import ./published

// Compares a build's output tree with the last published manifest.
data Options {
  tree: cli.File,        // the build's output folder
  manifest: cli.File,    // the published manifest
  temp: List<Text>,      // ignore the files and folders that match this, as in '*.tmp'
  quiet: Quiet = 500ms,  // how long the tree has to be quiet before it's read
  command: Command,
}

type Quiet = Duration where it > 0s, "has to be more than 0s"

type Command =
  | adopt  // publish the tree as the new manifest

Options is cli.Cli {
  tree as "--tree FOLDER"
  manifest as "--manifest FILE"
  temp as "--temp PATTERN"
  quiet as "--quiet DURATION"
  command as "COMMAND"
}

const program = "manifest-differ"

fn refuse(message: LogLine) -> u8 { cli.report(cli.invalid(program, message)) }

fn run(options: Options) -> u8 {
  top = options.tree.path()
  manifest_path = options.manifest.path()
  patterns = temporary.Patterns.read(options.temp) catch e { return refuse("--temp: {e}") }

  // A file in the tree would have to list its own digest.
  if io.is_within(manifest_path, top) { return refuse("--manifest can't be inside the tree") }

  var tree = Tree.watch(top, patterns, options.quiet)
  match options.command {
    :adopt => published.adopt(manifest_path, tree.files_once_quiet())
  }

  0
}

fn main() -> u8 {
  options = cli.read<Options>(program) catch e { return cli.report(e) }
  run(options) catch e { io.report(1, "{program}: {e}") }
}
