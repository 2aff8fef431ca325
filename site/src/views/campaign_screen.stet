// The screen on which the five weeks are played.
import ../rules/briefing { campaign_weeks }
import ../rules/island { District }
import ../state
import ./hand { Tray }
import ./map { IslandMap, Nameplate }

pub view CampaignScreen() {
  <main class="campaign">
    <div class="board">
      <IslandMap on.choose={state.lay_in(value)}>
        view marker(district) {
          <button aria-label={district.title} on.click={state.lay_in(district)}>
            <Nameplate district={district}/>
          </button>
        }
      </IslandMap>
    </div>
    <Tray/>
  </main>
}

pub view WeekCounter() {
  <p class="week">"Week {state.briefing.week()} of {campaign_weeks}"</p>
}
