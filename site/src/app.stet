import widgets/tooltips
import ./views/campaign_screen { CampaignScreen, WeekCounter }

view Page() {
  <div class="page light">
    <header class="masthead">
      <h1>"Running Out of Babies"</h1>
      <WeekCounter/>
    </header>
    <CampaignScreen/>
    <tooltips.Tooltips/>
  </div>
}
