// The command line: `manifest-differ watch` and `manifest-differ adopt`.
import cli
import file_details
import io
import sockets
import system
import manifest/temporary
import watch/settings { Settings }
import watch/tree { Tree }
import ./display { Display }
import ./named
import ./polled { ForeignFile, PolledFile }
import ./published { Published }
import ./session
import ./stop

// Compares a build's output tree with the last published manifest.
data Options {
  tree: cli.File,           // the build's output folder
  manifest: cli.File,       // the published manifest
  temp: List<Text>,         // ignore the files and folders that match this, as in '*.tmp'
  quiet: Interval = 500ms,  // how long the tree has to be quiet before it's read
  follow_links: Bool,       // list the symbolic links that lead to files in the tree
  command: Command,
}

type Interval = Duration where it > 0s, "has to be more than 0s"

type Command =
  | watch(WatchOptions)  // keep a running diff, and adopt the tree at SIGUSR1
  | adopt                // publish the tree as the new manifest

data WatchOptions {
  diff: cli.File,            // where to keep the diff, for scripts to poll
  preview: cli.File?,        // where to keep a preview, which moves while the tree is still busy
  look_interval: Interval?,  // how long to wait between looks at a busy tree (default: 2s)
} where look_interval is none or preview is not none, "--every needs --preview"

WatchOptions is cli.Cli {
  diff as "--diff FILE"
  preview as "--preview FILE"
  look_interval as "--every TIME"
}

const default_look_interval = 2s

Options is cli.Cli {
  tree as "--tree FOLDER"
  manifest as "--manifest FILE"
  temp as "--temp PATTERN"
  quiet as "--quiet TIME"
  command as "COMMAND"
}

data UnusableManifest { reason: LogLine }

UnusableManifest is Shown {
  fn text(self) -> LogLine { @reason }
}

const program = "manifest-differ"

// Apart from reading, only these touch files. Their own claims say what each of ours may do.
claim never uses files except [files.read, named.holds, named.save, io.remove, published.adopt]

// Only the diff, the preview and the manifest are ever saved, with the texts that these claim.
claim never uses named.save except [Display.show, Display.show_preview, published.adopt]

// Only the diff file and the preview are ever removed, as these claim.
claim never uses io.remove except [PolledFile.start, PolledFile.withdraw, PolledFile.abandon]

// No diff that's shown has a path that the command line's patterns cover.
claim before Display.show(_, status) {
  any cli.read<Options>(_, _, _, _, _) returned options {
    any temporary.Patterns.read(texts) returned patterns {
      texts == options.temp
        and if status is :diff(differences) {
          every difference in differences { not patterns.cover(difference.path) }
        }
    }
  }
}

// Nor does a preview.
claim before Display.show_preview(_, shown) {
  any cli.read<Options>(_, _, _, _, _) returned options {
    any temporary.Patterns.read(texts) returned patterns {
      texts == options.temp and match shown {
        :quiet(differences) => every difference in differences {
          not patterns.cover(difference.path)
        }
        :busy(lines) => every line in lines { not patterns.cover(line.path) }
      }
    }
  }
}

// Nor does a manifest that's adopted.
claim before published.adopt(_, adopted) {
  any cli.read<Options>(_, _, _, _, _) returned options {
    any temporary.Patterns.read(texts) returned patterns {
      texts == options.temp and every path, _ in adopted.files { not patterns.cover(path) }
    }
  }
}

fn refuse(message: LogLine) -> never { fail cli.invalid(program, message) }

// Whether `path` is `place` or below it, once links are followed. A path that can't be followed
// leads nowhere, and whatever opens it will say what's wrong.
fn leads_into(path: Path, place: Path) -> Bool {
  io.is_within(path, place) catch io.Error { reason: :denied | :not_folder | :invalid, .. } {
    false
  }
}

// Where the manifest is read from. `leads_into` doesn't follow a link to a file that isn't there
// yet.
fn manifest_target(options: Options) -> Path {
  path = options.manifest.path()
  file_details.resolve_link(path) catch _ { path }  // Whatever opens it will say what's wrong.
}

// Checks the options that both commands have.
fn check_options(options: Options) -> Settings {
  patterns = temporary.Patterns.read(options.temp) catch e { refuse("--temp: {e}") }

  // A file in the tree would have to list its own digest.
  if leads_into(manifest_target(options), options.tree.path()) {
    refuse("--manifest can't be inside the tree")
  }

  Settings {
    top: options.tree.path(),
    patterns,
    quiet: options.quiet,
    follows_links: options.follow_links,
  }
}

// Removes what an earlier run left at this path, unless the path or the file there is refused.
fn take_over(path: Path, kind: polled.Kind, options: Options) -> PolledFile {
  claim PolledFile.start(path, kind) called or leads_into returned true or leads_into failed _

  if leads_into(path, options.tree.path()) { refuse("--{kind.title} can't be inside the tree") }
  if leads_into(path, manifest_target(options)) { refuse("--{kind.title} can't be the manifest") }
  PolledFile.start(path, kind) catch ForeignFile(_) {
    refuse("the file at --{kind.title} isn't a {kind.title}")
  }
}

fn take_over_preview(options: Options, watching: WatchOptions) -> PolledFile? {
  claim if watching.preview is not none {
    take_over(_, :preview, _) called or leads_into returned true or leads_into failed _
  }

  path = (try watching.preview).path()
  if leads_into(path, watching.diff.path()) { refuse("--preview can't be the diff file") }
  take_over(path, :preview, options)
}

fn watch(options: Options, watching: WatchOptions, adoption_requests: sockets.SignalQueue) {
  // Unless a file itself is refused, a run that gives up has first tried to remove it.
  claim take_over(_, :diff, _) called and take_over_preview called

  // This comes before all else that can fail, so that a run that gives up leaves no earlier file.
  diff_file = take_over(watching.diff.path(), :diff, options) catch e {
    // Only the first mistake is reported.
    _ = take_over_preview(options, watching) catch _ { none }
    fail e
  }

  display = Display.new(diff_file, take_over_preview(options, watching))
  stop.at_signal(display, () => {
    settings = check_options(options)
    look_interval: Duration? =
      watching.preview.map(_ => watching.look_interval else default_look_interval)
    tree = Tree.watch(Settings { ..settings, look_interval })
    last = Published.load(options.manifest.path(), settings.patterns)
    if last.content is :unusable(reason) { fail UnusableManifest { reason } }
    session.run(tree, last, display, adoption_requests)
  })
}

fn adopt(options: Options) {
  var tree = Tree.watch(check_options(options))
  tree.request_adoption(:alone)
  published.adopt(options.manifest.path(), tree.wait_for_adoption())
}

fn run() {
  options = cli.read<Options>(program)
  match options.command {
    // SIGUSR1 is caught from the start, since it would otherwise end the program.
    :watch(watching) =>
      sockets.receive_signals([:usr1], requests => watch(options, watching, requests))
    :adopt => adopt(options)
  }
}

fn main() -> u8 {
  run() catch e {
    return match e {
      cli.Error(mistake) => cli.report(mistake)
      else => io.report(1, "manifest-differ: {e}")
    }
  }

  0
}
