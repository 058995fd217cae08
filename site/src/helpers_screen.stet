// Everyone who has credit, across all the answers.
import avatar { Avatar }
import extra/data_table
import ../../src/helpers
import ./layout { Shell }

view HelpersScreen() at "/helpers" in Shell {
  live tallies = await Server.helpers.ranking()
  live columns = [
    data_table.column("name", "Helper"),
    data_table.column("steps", "Credited steps"),
    data_table.column("answers", "Answers"),
  ]
  live most = max(1, @tallies.first()?.steps else 1)
  live table = data_table.table(@tallies, tally => tally.id, @columns, default_sort: "-steps")

  <title>"Helpers"</title>
  <main class="flow narrow">
    <hgroup>
      <h1>"Helpers"</h1>
      <p>"A step counts for its author while it stands in someone else's answer."</p>
    </hgroup>
    <data_table.Table table={@table} label="Helpers" empty="Nobody has credit yet." cards={false}>
      view cell(tally, field) {
        match field {
          "name" => <a class="row-link person" href="/members/{tally.id}">
            <Avatar name={tally.name}/>
            <span>{tally.name}</span>
          </a>
          "steps" => {
            <span class="tally-bar wide-only" style.width="{tally.steps * 140 / @most}px"></span>
            {tally.steps}
          }
          else => "{@table.cell_text(tally, field)}"
        }
      }
    </data_table.Table>
    if @table.page_count > 1 { <data_table.Footer table={@table}/> }
  </main>
}
