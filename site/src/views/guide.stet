// What the page does with a log, and what a log has to look like.
import widgets/dialog
import ../desk
import ../rules/curve { degrees_a_band, fewest_readings }
import ../rules/grid { longest_interval }
import ../rules/log { most_chillers }

pub const example_file = """
  Time,Condenser (°C),CH-1 flow (L/s),CH-1 entering (°C),CH-1 leaving (°C),CH-1 power (kW)
  2026-07-14 09:30,27.4,55.7,11.2,6.5,176.3
  2026-07-14 09:35,27.5,55.6,11.3,6.5,179.8
  """

pub view Guide(on.close) {
  <dialog.Dialog class="guide" aria-label="How it works" on.close={on.close()}>
    <h2>"How it works"</h2>
    <ol>
      <li>
        <strong>"Cooling. "</strong>
        "Each chiller's cooling is its water flow times the drop in temperature across it. "
        "If that's far more than it could have given, the reading is left as a gap."
      </li>
      <li>
        <strong>"Appetite. "</strong>
        "Its readings are sorted by load, "
        "and by condenser temperature in bands of {degrees_a_band} °C. "
        "Where there are {fewest_readings} or more, it's credited with their median efficiency. "
        "Anywhere else it's credited with nothing."
      </li>
      <li>
        <strong>"Alternatives. "</strong>
        "Every combination is tried at every reading, with the load shared by rating. It has to "
        "meet the load, avoid chillers that are out, and keep each one on for the minimum time."
      </li>
      <li>
        <strong>"Savings. "</strong>
        "An alternative is measured against the lower of the meters and the chillers' own curves, so "
        "a noisy meter can't pass for waste. A stopped chiller still draws its standby power. "
        "Pumps and towers aren't counted."
      </li>
      <li>
        <strong>"Starts. "</strong>
        "A start is a stopped reading followed directly by a running one. A gap is never one, "
        "and nor is a meter that drops to standby while the water goes on showing cooling."
      </li>
      <li>
        <strong>"Staging. "</strong>
        "The alternative has hindsight, so no controller could follow it. A staging table has none: "
        "it's replayed a reading at a time, and its losses count as well as its savings."
      </li>
    </ol>
    <h3>"Your log"</h3>
    <p>
      "It's a CSV file with the time first, and then four columns for each of up to "
      "{most_chillers} chillers. Rows can be 1 to {longest_interval} whole minutes apart. "
      "The condenser column is optional, and m³/h, gpm and °F work too. "
      "The file never leaves this device."
    </p>
    <pre tabindex="0">{example_file}</pre>
    <footer class="row">
      <button on.click={desk.download_sample()}>"Download the sample year"</button>
      <button class="primary end" on.click={on.close()}>"Done"</button>
    </footer>
  </dialog.Dialog>
}
