import widgets/dialog
import widgets/toasts
import ./book { Book }
import ./controls { Controls, Keys }
import ./loupe { Loupe }
import ./minting { Mint }
import ./speaker { BrowserSpeaker, Speaker }
import ./stage { Stage }
import ./switches { Switches }
import ./tray { Tray }

with Speaker = BrowserSpeaker {}

view Page() {
  <main class="dark" on.keydown={controls.press_key(event)}>
    <header>
      <h1>"The Money Changer’s Counter"</h1>
      <Switches/>
    </header>
    <div class="beside" class.minting={minting.is_open}>
      <div class="bench"><Hints/><Stage/><Controls/><Tray/></div>
      if minting.is_open { <Mint/> }
      <Loupe/>
    </div>
    <div class="beside below"><Book/><Keys/></div>
    <dialog.ConfirmDialog/>
    <toasts.ToastList/>
  </main>
}

view Hints() {
  <ul class="hints">
    <li><b>"Hold"</b>" on the counter to wind up a spin"</li>
    <li><b>"Drag"</b>" to roll"</li>
    <li><b>"Tap"</b>" to drop a coin on its rim"</li>
    <li><b>"Touch"</b>" a moving coin to slap it"</li>
  </ul>
}
