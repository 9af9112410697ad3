// What the workstation has supplied, which all connections share.
import shared_state { SharedState, Table, Visitor }
import ./refusal { Refusal }
import ./source { Source }

pub shared port Shared = SharedState<Studio>

pub type Studio { sources: Table<Text, Frozen<Source>> = Table() }

fn Studio.visit_tables(edit self, edit visitor: Visitor) { @sources.visit(edit visitor) }

pub fn new() -> SharedState<Studio> { shared_state.new(Studio {}, Studio.visit_tables) }

pub fn Studio.add_source(edit self, name: Str, take source: Frozen<Source>) fails Refusal {
  if @sources.has(name) { fail :source_exists }
  @sources.put(name, source)
}
