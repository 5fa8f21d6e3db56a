import widgets/dialog

pub view Help(on.close) {
  <dialog.Dialog aria-label="How it works" on.close={on.close()}>
    <div class="stack">
      <h2 tabindex="-1" autofocus>"How it works"</h2>
      <h3>"Moving"</h3>
      <p>
        "You run the dotted track, a metre outside the lines, at 4 m a second. Your eyes follow the ball until "
        "you turn for yourself. Some fouls are off the ball, so look around. You can also press the map: "
        "outside the lines to run, and inside to look."
      </p>
      <h3>"What to whistle"</h3>
      <ul>
        <li><b>"Contact:"</b>" a push that reaches an opponent, who reels from it."</li>
        <li><b>"Obstruction:"</b>" arms up over the ball from closer than 0.9 m."</li>
        <li>"The same moves from further off are fair, whatever the crowd says."</li>
      </ul>
      <p>
        "Play runs on after your whistle. A whistle is on time for one second after a foul. It then counts "
        "as late for two more, or until the next fair challenge if that comes sooner, even one that you "
        "couldn't see. After that it's a guess. A second press within half a second is part of the same whistle."
      </p>
      <h3>"What counts as seen"</h3>
      <p>
        "At the moment of a foul, the gap between the two players has to be within 45° of where you face, "
        "with nobody in the way. If you're in line with the pair, the nearer one hides it. Keep level with "
        "play, and look between them. When you expect a challenge, stop and look, since you judge best "
        "standing still."
      </p>
      <h3>"Keeping up"</h3>
      <p>
        "The guide shows a habit that you can take to a match. It watches the ball, and runs the sideline to "
        "stay level with it. While the ball is in the goal circle, it goes 2 m past the corner, behind the "
        "goal line. Turn on Show the guide to practise with it. Shown or not, Kept up is the share of a play "
        "that you spend within 3 m of it."
      </p>
      <p>
        "The guide sees 63% of fouls, against 47% from halfway. So keeping up isn't enough: when a player is "
        "in the way, you must still step aside to open a gap."
      </p>
      <button class="primary" on.click={on.close()}>"Got it"</button>
    </div>
  </dialog.Dialog>
}
