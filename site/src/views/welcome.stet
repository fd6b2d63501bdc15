// The first screen.
import icons { Icon }

import ../example
import ../state
import ./paste_form { PasteForm }

const pasted = """
  Opening balance 100.00
  30 Dec 2025 Transfer
  R Okafor 42.50 142.50
  02 Jan Corner Cafe 3.40
  Corner Cafe 3.40 135.70
  """

pub view Welcome() {
  <main class="welcome">
    <hgroup>
      <h2>"Paste the mess." <br/> "Get a table that " <em>"adds up"</em> "."</h2>
      <p>
        "Copying a bank statement loses which amounts came in and which went out. The running balance still knows, so this page works it out, to the cent."
      </p>
    </hgroup>
    <PasteForm>
      <button type="button" class="ghost end" on.click={state.add_statements(example.statements)}>
        "Try an example" <Icon name={icons.arrow_right}/>
      </button>
    </PasteForm>
    <p class="muted privacy">
      <Icon name={icons.lock}/>
      "Nothing is sent anywhere. Your statements stay in this browser until you clear them."
    </p>
    <Illustration/>
    <ul class="promises">
      <li>
        <strong>"Verified means exact."</strong>
        " Each verified stretch carries one printed balance to the next."
      </li>
      <li>
        <strong>"It asks, and never guesses a sign."</strong>
        " If two choices both fit, you decide."
      </li>
      <li>
        <strong>"Two coffees stay two."</strong>
        " Overlapping statements are joined, and real repeats are kept."
      </li>
    </ul>
  </main>
}

view Illustration() {
  <figure class="illustration" aria-label="Five copied lines become three transactions">
    <pre>{pasted}</pre>
    <Icon name={icons.arrow_right}/>
    <div class="tidied">
      <span>"30 Dec 2025"</span><span>"Transfer R Okafor"</span><b class="success">"+42.50"</b>
      <span>"2 Jan 2026"</span><span>"Corner Cafe"</span><b>"−3.40"</b>
      <span>"2 Jan 2026"</span><span>"Corner Cafe"</span><b>"−3.40"</b>
    </div>
  </figure>
}
