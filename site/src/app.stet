import widgets/tooltips
import ./views/campaign_screen { CampaignScreen, CampaignStatus }

view Page() {
  <div class="page light">
    <header class="masthead">
      <h1>"Running Out of Babies"</h1>
      <CampaignStatus/>
    </header>
    <CampaignScreen/>
    <tooltips.Tooltips/>
  </div>
}
