// The screen on which the five weeks are played.
import ../rules/briefing { campaign_weeks }
import ../state
import ../week
import ./district_tag { DistrictTag }
import ./gazette { Gazette, GazetteHint }
import ./hand { Tray }
import ./map { IslandMap }
import ./supplies { BabyCounter, DeckPanel }

pub view CampaignScreen() {
  <main class="campaign">
    <div class="board">
      <IslandMap is_upright_on_phones on.choose={week.lay_in(value)}>
        view marker(district) { <DistrictTag outlook={state.outlooks[Int(district)]}/> }
      </IslandMap>
      <GazetteHint/>
    </div>
    <Tray/>
    <Gazette key={state.briefing.week()}/>
    <DeckPanel/>
  </main>
}

pub view CampaignStatus() {
  <BabyCounter/>
  <p class="week">"Week {state.briefing.week()} of {campaign_weeks}"</p>
}
