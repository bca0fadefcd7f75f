// Says what the page is for, and offers a practice.
import icons { Icon }
import ../navigation
import ../notebook

fn begin_practice() {
  notebook.begin_practice()
  navigation.go_to(:sample)
}

pub view Welcome() {
  <section class="welcome">
    <div class="pitch">
      <h2>"A whole storm, in one jug"</h2>
      <p>
        "You read the depth. This page calls each bottle, spaces them out if the rain goes on, "
        "and then tells you how much of each to pour for one sample that's weighted by flow."
      </p>
      <button on.click={begin_practice()}><Icon name={icons.play}/>"Try a practice storm"</button>
    </div>
    <Outlet/>
  </section>
}

view Outlet() {
  <svg class="scene" viewBox="0 0 520 260" preserveAspectRatio="xMaxYMax slice" aria-hidden="true">
    <path class="bank" d="M0 260C90 250 110 70 230 52s200-8 290-22v230z"/>
    <path class="wall" d="M150 260l52-172h226l52 172z"/>
    <rect class="coping" x="194" y="78" width="242" height="14" rx="3"/>
    <circle class="pipe" cx="296" cy="162" r="52"/>
    <path class="spill" d="M250 170h92c2 26 10 44 20 74H230c10-30 18-48 20-74z"/>
    <path
      class="current"
      d="M268 174q-3 34-14 66M288 180q0 30-4 60M306 174q0 34 5 66M326 178q3 30 13 62"
    />
    <rect class="staff" x="380" y="106" width="22" height="140" rx="2"/>
    for mark in 0..12 {
      <rect x="380" y={114 + 10 * mark} width={if mark % 3 == 0 { 15 } else { 8 }} height="2.5"/>
    }
    <path class="pool" d="M0 260q40-4 80-16t90-8 90-2 90 0 90 0 80-2v28z"/>
    for drop in 0..32 {
      <path
        class="rain"
        d="M{90 + 15 * drop} 0l-60 260"
        stroke-dasharray="14 76"
        style.animation-delay="{-(drop * drop * 37 % 900)}ms"
      />
    }
  </svg>
}
