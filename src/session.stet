// One run of a script: its named transactions, and what each statement does and reports.
part batches

import io
import ./answers { Viewpoint }
import ./changes { Request }
import ./conflicts { Conflicts }
import ./head_file { sealed_pages_end_by }
import ./history_file { HistoryFile }
import ./leaves { TransactionId }
import ./mistakes { Mistake }
import ./regions { Region }
import ./script { Line, Statement, View }
import ./stamps { DayOrInstant, StampProblem }
import ./store { Store }
import ./transactions { Transaction }
import ./tree

pub type Session {
  store: Store,
  traces: Bool,
  limits: BatchLimits,
  named: Map<Text, State> = Map(),
  conflicts: Conflicts = Conflicts(),
  begun: Int = 0,
  output: Text = "",          // This is held until the batch ends.
  history_at_seal: Size = 0,  // The size of the history when a `seal` last finished.
  has_saved: Bool = false,
  pub readonly has_lost_work: Bool = false,  // A transaction was rolled back without an `abort`.
}

// After a conflict, a name stays in use until its `commit` or `abort`. That lets the script go on,
// without the rest of that transaction's writes.
type State = open(Transaction) | rolled_back

pub fn Session.new(
  take store: Store,
  traces: Bool,
  limits: BatchLimits = BatchLimits {},
) -> Session {
  Session { store, traces, limits }
}

pub spec fn Session.sealed_end(self) -> Int { @store.sealed_end() }

// Carries out one line of the script, and ends the batch if that fills it. After a Mistake, the
// commits so far have been saved and reported.
pub fn Session.run_line(edit self, line: Line) {
  {
    if line.statement() is some(statement) { @execute(statement, Clock.now()) }
  } catch Mistake(mistake) {
    @end_batch()
    fail mistake
  }

  if @is_batch_full() { @end_batch() }
}

// After a Mistake, the commits so far can still be saved. After any other failure they can't.
pub fn Session.execute(edit self, statement: Statement, now: Moment) {
  // However long the past grows, only a query reads it.
  claim never uses Store.sealed_page except [answers.records, answers.history, answers.listing]

  // A long `seal` or `changes` may save, so these repeat `Store.save`'s claims, as `end_batch`
  // does.
  claim @sealed_end() >= (old self).sealed_end()
  claim if succeeds or fails Mistake(_) { sealed_pages_end_by(@sealed_end()) }

  claim before HistoryFile.save(history) {
    history.saved_size >= (old self).sealed_end() and sealed_pages_end_by(history.saved_size)
  }

  claim before head_file.save(_, head) {
    head.history_size >= (old self).sealed_end() and sealed_pages_end_by(head.history_size)
  }

  match statement {
    :begin(name) => @begin(name)
    :write(name, key, value) => @write(name, key, value)
    :commit(name, asked) => @commit(name, asked, now)
    :abort(name) => {
      if take @remove(name) is :open(transaction) {
        transaction.roll_back(edit @store, edit @conflicts)
      }

      @output.add("{name} aborted\n")
    }
    :scan(keys, view) => @scan(keys, view)
    :history(key) => answers.history(@store, key, @traces, text => @output.add(text))
    :changes(request) => @list(request)
    :seal => @seal()
  }
}

fn not_begun(name: Str) -> Mistake { Mistake { message: "no transaction called {name} is open" } }

fn Session.remove(edit self, name: Str) -> State {
  @named.swap_remove(name) else fail not_begun(name)
}

fn Session.begin(edit self, name: Str) {
  if @named.has(name) { fail Mistake { message: "{name} has already begun" } }
  @begun += 1
  @named[name] = :open(transactions.begin(@store, edit @conflicts, TransactionId(@begun)))
}

fn Session.write(edit self, name: Str, key: Str, value: Str?) {
  edit state = @named.get(name) else fail not_begun(name)
  :open(transaction) = edit state else return
  if transaction.write(edit @store, @conflicts, key, value) { return }

  if take replace(edit state, :rolled_back) is :open(refused) {
    refused.roll_back(edit @store, edit @conflicts)
  }

  @has_lost_work = true
  @output.add("{name} rolled back: another transaction wrote {key}\n")
}

fn Session.commit(edit self, name: Str, asked: DayOrInstant?, now: Moment) {
  :open(transaction) =
    take @remove(name) else return @output.add("{name} not committed: it was rolled back\n")

  stamp = transaction.commit(edit @store, edit @conflicts, now, asked) catch StampProblem(problem) {
    fail Mistake {
      message: match problem {
        :too_early(last_commit) => "{name} has to be later than the last commit, at {last_commit}"
        :in_the_future => "{name} can't be committed in the future"
      },
    }
  }

  @output.add(match stamp {
    some(taken) => "{name} committed at {taken}\n"
    none => "{name} committed: nothing changed\n"
  })
}

fn Session.scan(edit self, keys: Region, view: View) {
  viewpoint: Viewpoint = match view {
    :committed(at) => :committed(at)
    :inside(name) => match @named.get(name) else fail not_begun(name) {
      :open(reader) => :inside(reader)
      :rolled_back => return @output.add("{name} can't read: it was rolled back\n")
    }
  }

  answers.records(@store, keys, viewpoint, @traces, text => @output.add(text))
}

fn Session.seal(edit self) {
  // It uses no stamp, and ends no transaction.
  claim @store.head.last_commit == old @store.head.last_commit
  claim identical(@named, old @named)

  // Whatever has been sealed is saved already, or will be before the output is let out.
  claim if succeeds { @history_at_seal == @store.head.history_size }

  // The end of the sealed pages never moves back.
  claim @sealed_end() >= (old self).sealed_end()
  claim if succeeds { sealed_pages_end_by(@sealed_end()) }

  keys = tree.leaves_to_seal(@store)
  for key in keys {
    invariant @sealed_end() >= (old self).sealed_end() and sealed_pages_end_by(@sealed_end())

    tree.seal_leaf(edit @store, key)
    @save_if_due(:within_seal)
  }

  // This also covers any leaf that was sealed earlier because a draft filled it.
  @history_at_seal = @store.head.history_size
  @output.add("{answers.counted(keys.size, "leaf", "leaves")} sealed\n")
}

// Gives up the transactions that are still open, and ends the last batch.
pub fn Session.end(edit self) {
  claim never uses Store.sealed_page
  claim @sealed_end() >= (old self).sealed_end()

  // Unless a save follows, their drafts just vanish with the rest of what's in memory.
  will_save = @is_save_due(:end_of_script)
  for name in @named.keys().sorted() {
    @has_lost_work = true
    some(:open(transaction)) = take @named.swap_remove(name) else continue
    @output.add("{name} rolled back: the script ended\n")
    if will_save { transaction.roll_back(edit @store, edit @conflicts) }
  }

  @save_if_due(:end_of_script)
  @end_batch()
}
