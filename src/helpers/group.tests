// The hotel groups that scenes start from, and what their people do.
import calls { Edit, ExportCall, Seen }
import server/scenarios { TestClient, wait }
import ../../share/quarter { q4, Quarter }
import ../../share/scale { Scale }
import ../../share/tally { Count }
import ../../share/typed_counts
import ../../share/typed_counts { MarkCount }
import ../chains { Details }
import ../counts
import ../people
import ../quarters
import ./accounts { invited }

pub data Manager { client: TestClient, id: Text, chain_id: Text }
pub data Group { ida: TestClient, ann: Manager, bo: Manager }

// Ida is the analyst, and has opened Q4 2026. Ann manages Alder, which is rated from 1 to 5, and Bo
// manages Birch, which is rated from 0 to 10.
pub fn small_group() -> Group {
  (ida, _) = invited("ida", :analyst)
  ida.send(Server.quarters.open(q4))
  ann = add_chain(ida, chain_named("Alder"), "ann")
  bo = add_chain(ida, chain_named("Birch", 0, 10), "bo")
  Group { ida, ann, bo }
}

pub data Hotels { group: Group, al: Manager, cy: Manager }

// Al also manages Alder, and Bea has been invited to Birch. Cy manages Cedar, and Di manages
// Dogwood, whose counts were withdrawn.
pub fn four_chains() -> Hotels {
  group = small_group()
  al = manager_of(group.ann.chain_id, "al")
  group.ida.send(Server.people.invite("bea", "bea@example.com", :manager, group.bo.chain_id))
  cy = add_chain(group.ida, chain_named("Cedar", 1, 3), "cy")
  di = add_chain(group.ida, chain_named("Dogwood"), "di")
  group.ann.save([10, 20, 40, 70, 60])
  group.bo.save([0, 0, 0, 0, 0, 10, 10, 20, 30, 20, 10])
  cy.save([10, 35, 35])
  di.save([1, 2, 3, 4, 5])
  di.client.send(di.withdrawing())
  wait(1m)  // for Bea's invitation to go
  Hotels { group, al, cy }
}

// ## What an analyst does

pub fn scale_of(lowest: Int, highest: Int) -> Scale { Scale { lowest, highest } }

pub fn chain_named(name: Str, lowest: Int = 1, highest: Int = 5) -> Details {
  Details { typed_name: name, scale: scale_of(lowest, highest) }
}

// Adds a chain, and returns its new manager.
pub fn add_chain(analyst: TestClient, details: Details, manager: Str) -> Manager {
  manager_of(analyst.send(Server.chains.add(details)), manager)
}

// `by` and `called` are as for `invited`.
pub fn manager_of(
  chain_id: Str,
  name: Str,
  by: TestClient? = none,
  called: Str? = none,
) -> Manager {
  (client, id) = invited(name, :manager, some(Text(chain_id)), by: by, called: called)
  Manager { client, id, chain_id }
}

// Changes whichever of these are given, in the manager's chain.
pub fn Group.edit_chain(
  self,
  manager: Manager,
  name: Str? = none,
  scale: Scale? = none,
  is_retired: Bool? = none,
) {
  listed = @ida.send(Server.chains.list()).filter(it => it.id == manager.chain_id)
  was = listed[0].details
  now = Details {
    typed_name: name else was.typed_name,
    scale: scale else was.scale,
    is_retired: is_retired else was.is_retired,
  }

  _ = @ida.send(Server.chains.update(manager.chain_id, Edit.of(was, now)))
}

pub fn Group.move(self, manager: Manager, chain_id: Text) {
  _ = @ida.send(Server.people.assign(manager.id, Edit.of(some(manager.chain_id), some(chain_id))))
}

// The call that an analyst's screen would make, from how the quarter stands now.
pub fn closing(analyst: TestClient, quarter: Quarter = q4) -> ExportCall<()> {
  Server.quarters.close(quarter, Seen.of(analyst.send(Server.quarters.progress(quarter)).standing))
}

pub fn Group.close(self, quarter: Quarter = q4) { @ida.send(closing(@ida, quarter)) }

// ## What a manager does

pub fn Manager.sheet(self, quarter: Quarter = q4) -> counts.Sheet {
  @client.send(Server.counts.sheet(quarter, @chain_id))
}

// The counts that are saved now, which are empty if there are none.
pub fn Manager.saved(self, quarter: Quarter = q4) -> List<Count> {
  @sheet(quarter).counts?.counts else []
}

// The call that the manager's form would make, from what's saved now.
pub fn Manager.saving(self, guests: [Int], quarter: Quarter = q4) -> ExportCall<List<MarkCount>> {
  sheet = @sheet(quarter)
  was = typed_counts.of(sheet.scale, sheet.counts)
  now = List.filled_by(guests.size, i => MarkCount {
    mark: sheet.scale.lowest + i,
    guests: guests[i],
  })

  Server.counts.save(quarter, @chain_id, Edit.of(was, now))
}

// The call that the manager's Withdraw button would make, from what's saved now.
pub fn Manager.withdrawing(self, quarter: Quarter = q4) -> ExportCall<()> {
  Server.counts.withdraw(quarter, @chain_id, Seen.of(@sheet(quarter).chain_save_count))
}

pub fn Manager.save(self, guests: [Int], quarter: Quarter = q4) {
  _ = @client.send(@saving(guests, quarter))
}
