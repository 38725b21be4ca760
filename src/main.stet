// patchmaker OLD NEW --window BYTES --out PATCH
// [--chunk-size BYTES] [--passes N] [--page-size BYTES]
import cli
import io
import tasks
import ./applier { Session }
import ./checker
import ./framing { ChunkSize, PassCount }
import ./maker { Summary }
import ./mover { Plan }
import ./ops
import ./pages { PageSize }
import ./planner
import ./update { Image, Update, Window }

// The only way to write a file is the one that takes confirmed chunks.
claim never uses files except [files.read, checker.save]
claim never uses checker.save except [save_patch, remove_unfinished_save]
claim never uses save_patch except [run]

// Each `send` feeds the applier one chunk. The file is given that chunk, once, and only after the
// applier has taken it. A `send` doesn't count its chunk, and so can't succeed, until it has been.
claim never uses Session.feed except [maker.Sender.send]

claim before checker.append(bytes, _) inside maker.Sender.send {
  checker.append never called and last Session.feed(_, chunk) returned _ and chunk == bytes
}

claim before maker.Summary.count(_, _) inside maker.Sender.send { checker.append returned _ }

// The file is given a chunk only if the applier's output so far in that pass matches the pass's
// image.
claim before checker.append(_, _) inside maker.Sender.send_opening, maker.Sender.send_pass {
  last checker.Checker.confirm(_, _, image) returned _ and applier.output().is_prefix_of(image)
}

// Makes a patch that updates the image OLD to NEW in place, on a device that holds only a window of
// OLD in RAM.
data Options {
  old_file: cli.File,
  new_file: cli.File,
  window: Window,  // how many bytes of OLD the device holds, half of them behind where it writes
  out: cli.File,  // where to save the patch
  chunk_size: ChunkSize = 1024,  // the largest chunk that the device can receive
  passes: PassCount?,  // the most times that the device may rewrite its flash, to move code further
  page_size: PageSize = 1,  // keep the rest of NEW's last flash page filled with 0xFF
}

Options is cli.Cli {
  old_file as "OLD",
  new_file as "NEW",
  window as "-w --window BYTES",
  out as "-o --out PATCH",
  chunk_size as "--chunk-size BYTES",
  passes as "--passes N",
  page_size as "--page-size BYTES"
}

type OutputIsInput {}
type OnePipeForBoth {}

fn run(options: Options) {
  // The patch is the one that the command line asks for, and doesn't replace either image.
  claim before save_patch(out, update, chunk_size, plan) {
    out == options.out.path()
      and refuse_image_as_output(options) returned _
      and read_update(options) returned update
      and chunk_size == options.chunk_size
      and plan.pass_count <= (options.passes else 1)
  }

  // Only `read_update` reads a file, and it's given these options.
  claim never uses io.read except [read_update]
  claim before read_update(given) { given == options }

  // The patch is saved once, and the report gives its numbers.
  claim save_patch.calls.size <= 1
  claim if succeeds {
    any save_patch(_, update, _, _) returned summary {
      io.printed() == report(summary, update.new_image.size, options.passes is not none)
    }
  }

  refuse_image_as_output(options)
  update = read_update(options)
  plan = planner.plan(update, options.chunk_size, options.passes else 1)
  summary = save_unless_applier_dies(options.out.path(), update, options.chunk_size, plan)
  print_report(summary, update.new_image.size, options.passes is not none)
}

fn refuse_image_as_output(options: Options) {
  claim if succeeds {
    io.is_same_file(options.out.path(), options.old_file.path()) returned false
      and io.is_same_file(options.out.path(), options.new_file.path()) returned false
  }

  out = options.out.path()
  if io.is_same_file(out, options.old_file.path())
      or io.is_same_file(out, options.new_file.path()) {
    fail OutputIsInput {}
  }
}

// Reads both images, and gives the new one its fill.
fn read_update(options: Options) -> Update {
  claim if succeeds {
    result.window == options.window
      and (any io.read(path, _) returned image {
        path == options.old_file.path() and result.old_image == image
      })
      and (any io.read(path, _) returned image {
        path == options.new_file.path()
          and pages.is_with_fill(result.new_image, image, result.old_image.size, options.page_size)
      })
  }

  // A pipe can only be read once. So no image is read until the system has said that the two are
  // different files, or what kind of file they both are, and that isn't a pipe.
  claim before io.read(_, _) {
    io.is_same_file(options.old_file.path(), options.new_file.path()) returned false
      or (any io.stat(path) returned found {
        path == options.old_file.path() and found?.kind != :pipe
      })
  }

  (old_path, new_path) = (options.old_file.path(), options.new_file.path())
  if io.is_same_file(old_path, new_path) and io.stat(old_path)?.kind == :pipe {
    fail OnePipeForBoth {}
  }

  old_image: Image = io.read(old_path, max_bytes: ops.max_image_size)
  new_file = io.read(new_path, max_bytes: pages.max_new_size(old_image, options.page_size))
  new_image = pages.with_fill(new_file, old_image, options.page_size)
  Update { old_image, new_image, window: options.window }
}

spec fn report(summary: Summary, new_size: Size, shows_passes: Bool) -> [u8] {
  noun = if summary.chunk_count == 1 { "chunk" } else { "chunks" }
  "patch size: {summary.patch_size} bytes in {summary.chunk_count} {noun}\n".bytes
    + "inserted literally: {summary.inserted} of {new_size} bytes\n".bytes
    + if shows_passes { "passes: {summary.pass_count}\n".bytes } else { [] }
}

fn print_report(summary: Summary, new_size: Size, shows_passes: Bool) {
  claim io.printed() == report(summary, new_size, shows_passes)

  chunks = if summary.chunk_count == 1 { "chunk" } else { "chunks" }
  Console.print("patch size: {summary.patch_size} bytes in {summary.chunk_count} {chunks}")
  Console.print("inserted literally: {summary.inserted} of {new_size} bytes")
  if shows_passes { Console.print("passes: {summary.pass_count}") }
}

// If the applier's process dies or can't start, a call to it panics. That only stops this task.
fn save_unless_applier_dies(
  out: Path,
  update: Update,
  chunk_size: ChunkSize,
  plan: Plan,
) -> Summary {
  tasks.isolated(() => save_patch(out, update, chunk_size, plan)) catch tasks.StopReport(stop) {
    remove_unfinished_save(out)
    fail stop
  }
}

fn save_patch(out: Path, update: Update, chunk_size: ChunkSize, plan: Plan) -> Summary {
  // No chunk is left out, so the bytes that are saved are `applier.fed()`.
  claim if succeeds { maker.Sender.send never failed and io.save_with returned _ }

  // Those bytes turn the old image into exactly the new one, and the summary is true of them.
  claim if succeeds { result.describes(applier.fed(), update, chunk_size) }
  claim if succeeds { result.pass_count == plan.pass_count }

  claim never uses files except [io.save_with]
  claim io.save_with.calls.size <= 1
  claim before io.save_with(path, _, _) { path == out }

  var summary = Summary {}
  checker.save(out, write => summary = maker.make(update, chunk_size, plan, write))

  summary
}

type Abandoned {}

// A task that's stopped leaves its save's hidden file behind, and the next save removes that. So
// this begins one, and abandons it.
fn remove_unfinished_save(out: Path) {
  claim io.save_with never returned _

  // If the disk fails too, it's still the stop that has to be reported.
  checker.save(out, _ => fail Abandoned {}) catch _ {}
}

fn main() -> u8 {
  // It runs once, with the options that were read, and exits with 0 just if that succeeds.
  claim run.calls.size <= 1
  claim before run(options) { cli.read<Options> returned options }
  claim cli.read<Options> called
  claim if cli.read<Options> returned _ { (result == 0) == (run returned _) }

  options = cli.read<Options>("patchmaker") catch e { return cli.report(e) }
  run(options) catch e {
    return match e {
      OutputIsInput(_) => cli.report(cli.invalid("patchmaker", "--out is one of the images"))
      OnePipeForBoth(_) => cli.report(cli.invalid("patchmaker", "OLD and NEW are the same pipe"))
      io.Error(error) => io.report(1, "patchmaker: {error}")
      checker.Rejection(rejection) =>
        io.report(3, "patchmaker: no patch was saved, because {rejection}")
      tasks.StopReport { reason: :memory, .. } =>
        io.report(102, "patchmaker: no patch was saved, because memory ran out")
      tasks.StopReport(_) =>
        io.report(3, "patchmaker: no patch was saved, because the applier died or couldn't start")
    }
  }

  0
}
