// The command line: `manifest-differ watch` and `manifest-differ adopt`.
import cli
import io
import sockets
import manifest/temporary
import watch/tree { Tree }
import ./display { Display }
import ./published { Published }
import ./session

// Compares a build's output tree with the last published manifest.
data Options {
  tree: cli.File,        // the build's output folder
  manifest: cli.File,    // the published manifest
  temp: List<Text>,      // ignore the files and folders that match this, as in '*.tmp'
  quiet: Quiet = 500ms,  // how long the tree has to be quiet before it's read
  command: Command,
}

type Quiet = Duration where it > 0s, "has to be more than 0s"

type Command =
  | watch(WatchOptions)  // keep a running diff, and adopt the tree at SIGUSR1
  | adopt                // publish the tree as the new manifest

data WatchOptions {
  diff: cli.File,  // where to keep the diff, for scripts to poll
}

WatchOptions is cli.Cli { diff as "--diff FILE" }

Options is cli.Cli {
  tree as "--tree FOLDER"
  manifest as "--manifest FILE"
  temp as "--temp PATTERN"
  quiet as "--quiet TIME"
  command as "COMMAND"
}

data UnusableManifest { reason: LogLine }

UnusableManifest is Shown {
  fn text(self) -> LogLine { @reason }
}

const program = "manifest-differ"

fn refuse(message: LogLine) -> u8 { cli.report(cli.invalid(program, message)) }

fn run(options: Options) -> u8 {
  top = options.tree.path()
  manifest_path = options.manifest.path()
  patterns = temporary.Patterns.read(options.temp) catch e { return refuse("--temp: {e}") }

  // A file in the tree would have to list its own digest.
  if io.is_within(manifest_path, top) { return refuse("--manifest can't be inside the tree") }

  match options.command {
    :watch(watch) => {
      diff_path = watch.diff.path()
      if io.is_within(diff_path, top) { return refuse("--diff can't be inside the tree") }
      if io.is_within(diff_path, manifest_path) { return refuse("--diff can't be the manifest") }

      // SIGUSR1 is caught from the start, since it would otherwise end the program.
      sockets.receive_signals([:usr1], adoption_requests => {
        tree = Tree.watch(top, patterns, options.quiet)
        last = Published.load(manifest_path, patterns)
        if last.content is :unusable(reason) { fail UnusableManifest { reason } }
        session.run(tree, last, Display.start(diff_path), adoption_requests)
      })
    }
    :adopt => {
      var tree = Tree.watch(top, patterns, options.quiet)
      published.adopt(manifest_path, tree.files_once_quiet())
    }
  }

  0
}

fn main() -> u8 {
  options = cli.read<Options>(program) catch e { return cli.report(e) }
  run(options) catch e { io.report(1, "manifest-differ: {e}") }
}
