import icons { Icon }
import widgets/dialog
import widgets/toasts
import widgets/tooltips
import ./navigation
import ./state
import ./views/campaign_screen { CampaignScreen, CampaignStatus }
import ./views/keys
import ./views/night_screen { NightScreen }
import ./views/report_screen { ReportScreen }
import ./views/rules_dialog { RulesDialog }
import ./views/title_screen { TitleScreen }

var shows_rules = false
live stage = state.game.stage()

task start_each_screen_at_the_top {
  restart on navigation.is_playing, @stage

  Window.scroll_to("top")
}

view Page() {
  <div class="page light" id="top" on.keydown={keys.press(event)}>
    if navigation.is_playing {
      <Masthead/>
      match @stage {
        :campaigning => <CampaignScreen/>
        :election_night => <NightScreen/>
        :morning_after => <ReportScreen/>
      }
    } else {
      <TitleScreen on.ask_for_rules={@shows_rules = true}/>
    }
    if @shows_rules { <RulesDialog on.close={@shows_rules = false}/> }
    <dialog.ConfirmDialog/>
    <toasts.ToastList/>
    <tooltips.Tooltips/>
  </div>
}

view Masthead() {
  <header class="masthead">
    <h1>"Running Out of Babies"</h1>
    if @stage == :campaigning { <CampaignStatus/> }
    <nav>
      <button
        class="plain"
        aria-label="How to play"
        data-tip="How to play"
        on.click={@shows_rules = true}
      >
        <Icon name={icons.circle_question_mark}/>
      </button>
      <button
        class="plain"
        aria-label="Title screen"
        data-tip="Title screen"
        on.click={navigation.leave()}
      >
        <Icon name={icons.house}/>
      </button>
    </nav>
  </header>
}
