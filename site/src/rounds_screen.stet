// Compares the topics by how much back and forth they take.
import ../../src/rounds
import ./charts { Averages, TopicBars }
import ./layout { Shell }
import ./topics_screen { NoTopics }

view RoundsScreen() at "/rounds" in Shell {
  live overview = await Server.rounds.overview()

  <title>"Rounds of clarification"</title>
  <header>
    <hgroup>
      <h1>"Rounds of clarification"</h1>
      <p>"Each time staff have to ask for details and wait for the asker, that's a round."</p>
    </hgroup>
  </header>
  <Averages figures={@overview.figures}/>
  <section>
    <hgroup>
      <h2>"By topic"</h2><p>"Its closed threads, by how many rounds each one took."</p>
    </hgroup>
    if @overview.by_topic.is_empty() {
      <NoTopics/>
    } else {
      <TopicBars by_topic={@overview.by_topic}/>
    }
  </section>
}
