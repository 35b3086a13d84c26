// A small hotel group, which scenes start from.
import calls { Edit, ExportCall, Seen }
import server/scenarios { TestClient }
import ../../share/quarter { q4, Quarter }
import ../../share/scale { Scale }
import ../../share/tally { Count }
import ../../share/typed_counts
import ../../share/typed_counts { MarkCount }
import ../chains { chain_named, Details }
import ../counts
import ../quarters
import ./accounts { invited }

pub data Manager { client: TestClient, id: Text, chain_id: Text }
pub data Group { ida: TestClient, ann: Manager, bo: Manager }

// Ida is the analyst, and has opened Q4 2026. Ann manages Alder, which is rated from 1 to 5, and Bo
// manages Birch, which is rated from 0 to 10.
pub fn small_group() -> Group {
  (ida, _) = invited("ida", :analyst)
  ida.send(Server.quarters.open(q4))
  ann = manager_of(ida.send(Server.chains.add(chain_named("Alder"))), "ann")
  bo = manager_of(ida.send(Server.chains.add(chain_named("Birch", 0, 10))), "bo")
  Group { ida, ann, bo }
}

// The call that an analyst's screen would make, from how the quarter stands now.
pub fn closing(analyst: TestClient, quarter: Quarter = q4) -> ExportCall<()> {
  Server.quarters.close(quarter, Seen.of(analyst.send(Server.quarters.progress(quarter)).standing))
}

pub fn Group.close(self, quarter: Quarter = q4) { @ida.send(closing(@ida, quarter)) }

pub fn Group.set_alder_retired(self, is_retired: Bool) {
  alder = Details { ..chain_named("Alder"), is_retired }
  change = Edit.of(Details { ..alder, is_retired: not is_retired }, alder)
  _ = @ida.send(Server.chains.update(@ann.chain_id, change))
}

pub fn Group.rescale(self, manager: Manager, lowest: Int, highest: Int) {
  listed = @ida.send(Server.chains.list()).filter(it => it.id == manager.chain_id)
  was = listed[0].details
  change = Edit.of(was, Details { ..was, scale: Scale { lowest, highest } })
  _ = @ida.send(Server.chains.update(manager.chain_id, change))
}

// `by` and `called` are as for `invited`.
pub fn manager_of(
  chain_id: Str,
  name: Str,
  by: TestClient? = none,
  called: Str? = none,
) -> Manager {
  (client, id) = invited(name, :manager, some(Text(chain_id)), by: by, called: called)
  Manager { client, id, chain_id }
}

pub fn Manager.sheet(self, quarter: Quarter = q4) -> counts.Sheet {
  @client.send(Server.counts.sheet(quarter, @chain_id))
}

// The counts that are saved now, which are empty if there are none.
pub fn Manager.saved(self, quarter: Quarter = q4) -> List<Count> {
  @sheet(quarter).counts?.counts else []
}

// The call that the manager's form would make, from what's saved now.
pub fn Manager.saving(self, guests: [Int], quarter: Quarter = q4) -> ExportCall<List<MarkCount>> {
  sheet = @sheet(quarter)
  was = typed_counts.of(sheet.scale, sheet.counts)
  now = List.filled_by(guests.size, i => MarkCount {
    mark: sheet.scale.lowest + i,
    guests: guests[i],
  })

  Server.counts.save(quarter, @chain_id, Edit.of(was, now))
}

// The call that the manager's Withdraw button would make, from what's saved now.
pub fn Manager.withdrawing(self, quarter: Quarter = q4) -> ExportCall<()> {
  Server.counts.withdraw(quarter, @chain_id, Seen.of(@sheet(quarter).save_count))
}

pub fn Manager.save(self, guests: [Int], quarter: Quarter = q4) {
  _ = @client.send(@saving(guests, quarter))
}
