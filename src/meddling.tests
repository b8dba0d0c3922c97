// Runs the real main while something that ignores its lock, such as a restore from a backup, moves
// or changes its files.
import io
import sim
import server/scenarios { becomes_true, main_host, run_command, start_command }
import ./commands { appoint }
import ./main

const file_names: [Str] = ["head", "current", "history"]

type Meddling =
  | move_folder
  | swap_folder(Source)
  | swap_file(name: Text, Source)
  | write_over_all
  | cut(name: Text)

type Source = twin | backup

fn copy_folder(from: Str, to: Str) {
  io.make_folders("./{to}")
  for name in file_names { io.copy_file("./{from}/{name}", "./{to}/{name}") }
}

fn Meddling.carry_out(self) {
  copy_folder("db", "twin")
  match self {
    :move_folder => io.rename("db", "moved")
    :swap_folder(source) => {
      io.rename("db", "moved")
      copy_folder(source.name, "db")
    }
    :swap_file(name, source) => {
      io.rename("db/{name}", "aside")
      io.copy_file("./{source.name}/{name}", "db/{name}")
    }
    :write_over_all => for name in file_names {
      io.open_to_write("db/{name}").write_at(0, io.read("backup/{name}"))
    }
    :cut(name) => {
      file = io.open_to_write("db/{name}")
      file.resize(file.size() - 1)
    }
  }
}

// The meddler is another process on the same machine, which is started with no arguments.
fn main_or(meddling: Meddling) -> u8 {
  if not Env.args().is_empty() { return main.main() }
  meddling.carry_out() catch e { panic("{e}") }
  0
}

fn meddle() { expect run_command("").exit_code == 0 }

fn all_files() -> Map<Text, List<u8>> { main_host().edit_disk(disk => disk.files) }

// The backup is two saves behind, so the database has written over the tree that it had then.
fn with_backup(meddling: Meddling, scene: fn()) {
  script = appoint("last")
  scenarios.run(() => main_or(meddling), autostart: false, files: [("script", script)], () => {
    for folder in ["db", "backup"] {
      expect run_command("init {folder} --page-size 192 --superseded 10").exit_code == 0
      expect run_command("run {folder}", input: appoint("old").repeat(3)).exit_code == 0
    }

    for _ in 0..2 {
      expect run_command("run db", input: appoint("mid")).exit_code == 0
    }

    scene()
  })
}

test "once its files have been changed, a script reports nothing and writes nothing"
    with scenarios {
  var meddlings: List<Meddling> = [:move_folder, :write_over_all, :swap_file("head", :backup)]
  for name in file_names { meddlings.push(:cut(name)) }
  for source in Source.all {
    meddlings += [
      :swap_folder(source),
      :swap_file("current", source),
      :swap_file("history", source),
    ]
  }

  with_backup(each(meddlings), () => {
    writer = start_command("run db")
    writer.type_text(appoint("next") + "begin last\nput last k0 clerk\nget k0\n")
    expect becomes_true(1s, () => writer.stdout().contains("visited"))
    meddle()
    files = all_files()

    writer.type_text("commit last\n")
    writer.close_input()
    expect writer.wait_for_exit(1s) == 3
    expect not writer.stdout().contains("last committed")
    expect all_files() == files
  })
}

test "whenever a folder is swapped for a backup, both databases stay whole" with scenarios {
  with_backup(:swap_folder(:backup), () => {
    operation = each(1..=80)
    (outcome, swap) =
      sim.pause_at_file_operation(operation, 1m, () => run_command("run db script"), _ => meddle())

    if operation == 80 { expect swap is none }  // So no operation was left out.
    folders: List<Text> = if swap is none { ["db"] } else { ["db", "moved"] }
    for folder in folders { expect run_command("check {folder}").exit_code == 0 }

    // The commit is in one of them if it was reported, and otherwise in neither.
    holders = folders.count(folder => run_command("get {folder} k0").stdout.contains("last post"))
    is_reported = outcome.stdout.contains("last committed")
    expect (outcome.exit_code, holders) == if is_reported { (0, 1) } else { (3, 0) }
    if swap is none { expect is_reported }
  })
}

test "a script writes nothing if the head doesn't lead to a root" with scenarios {
  with_backup(:swap_file("head", :backup), () => {
    meddle()
    files = all_files()
    input: Text = each("", "get k0", "begin t\ncommit t", appoint("next"))
    expect run_command("run db", input: input).exit_code == 3
    expect all_files() == files
  })
}
