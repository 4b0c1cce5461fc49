// manifest-differ adopt --tree FOLDER --manifest FILE [--temp PATTERN]...
import cli
import io
import manifest/format
import manifest/temporary
import watch/scan

// Compares a build's output tree with the last published manifest.
data Options {
  tree: cli.File,      // the build's output folder
  manifest: cli.File,  // the published manifest
  temp: List<Text>,    // ignore the files and folders that match this, as in '*.tmp'
  command: Command,
}

type Command =
  | adopt  // publish the tree as the new manifest

Options is cli.Cli {
  tree as "--tree FOLDER"
  manifest as "--manifest FILE"
  temp as "--temp PATTERN"
  command as "COMMAND"
}

const program = "manifest-differ"

fn refuse(message: LogLine) -> u8 { cli.report(cli.invalid(program, message)) }

fn run(options: Options) -> u8 {
  top = options.tree.path()
  manifest_path = options.manifest.path()
  patterns = temporary.Patterns.read(options.temp) catch e { return refuse("--temp: {e}") }

  // A file in the tree would have to list its own digest.
  if io.is_within(manifest_path, top) { return refuse("--manifest can't be inside the tree") }

  match options.command {
    :adopt => io.save(manifest_path, format.write(scan.scan(io.Folder.open_to_read(top), patterns)))
  }

  0
}

fn main() -> u8 {
  options = cli.read<Options>(program) catch e { return cli.report(e) }
  run(options) catch e { io.report(1, "{program}: {e}") }
}
