import widgets/tooltips
import ./state
import ./views/night_screen { NightScreen }
import ./views/campaign_screen { CampaignScreen, CampaignStatus }

view Page() {
  <div class="page light">
    <header class="masthead">
      <h1>"Running Out of Babies"</h1>
      if state.game.stage() == :campaigning { <CampaignStatus/> }
    </header>
    if state.game.stage() == :campaigning { <CampaignScreen/> } else { <NightScreen/> }
    <tooltips.Tooltips/>
  </div>
}
