// A prompter for a pass of an amateur satellite.
import widgets/toasts
import ./clock { DeviceWatch, Watch }
import ./keys
import ./session
import ./speaker { BrowserSpeaker, Speaker }
import ./views/cue_sheet { CueSheet }
import ./views/instruments { AntennaCard, RadioCard }
import ./views/job_list { JobList }
import ./views/notice { Notice }
import ./views/pass_picker { PassPicker }
import ./views/prompt_card { PromptCard }
import ./views/sky_view { SkyView }
import ./views/timeline { Timeline }
import ./views/top_bar { TopBar }
import ./views/voice_trouble { VoiceTrouble }
import ./voice

// No handler or task puts words of its own in the voice's mouth.
claim never uses Speaker.say except [voice.read_out, voice.toggle]

with Speaker = BrowserSpeaker {}, Watch = DeviceWatch {}

view Page() {
  <div class="console dark" on.keydown={keys.press(event)}>
    <TopBar/>
    <main>
      <PassPicker/>
      <Notice/>
      <div class="prompter"><PromptCard/><VoiceTrouble/><AntennaCard/><RadioCard/></div>
      <SkyView sky={session.sky}/>
      <Timeline sky={session.sky}/>
      <div class="desk"><JobList/><CueSheet/></div>
    </main>
    <p id="spoken" class="sr-only" aria-live="assertive">{voice.words}</p>
    <toasts.ToastList/>
  </div>
}
