// What one topic has learned.
import ../../src/rounds
import ../../src/tally
import ./charts { Averages, ThreadColumns }
import ./layout { Shell }
import ./tally_table { TallyTable }

view TopicScreen(id: Text) at "/topics/{id}" in Shell {
  live counted = await Server.tally.get(id)
  live trend = await Server.rounds.trend(id)

  <title>{@counted.topic}</title>
  <header>
    <hgroup><h1>{@counted.topic}</h1><p>{@counted.summary}</p></hgroup>
    <a class="button" href="/?filter=topic:{id}">"See its threads"</a>
  </header>
  <section>
    <hgroup>
      <h2>"What keeps coming up"</h2>
      <p>
        "New askers meet a question up front once it's been needed in three of the last ten threads."
      </p>
    </hgroup>
    <TallyTable counted={@counted}/>
  </section>
  <section>
    <hgroup>
      <h2>"Rounds of clarification"</h2>
      <p>"The chart has the latest closed threads, from oldest to newest."</p>
    </hgroup>
    <Averages figures={@trend.figures}/>
    <ThreadColumns threads={@trend.latest}/>
  </section>
}
