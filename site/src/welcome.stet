// What a visitor sees in place of any screen that needs an account.
import router
import ../../share/shouts { Shouted }
import ./how_to_play { Rules }
import ./scene { Picture, Scene }
import ./shouting { Bubbles }
import ./sign_in { SignInForm }

pub view Welcome() {
  <main class="flow">
    <div class="welcome">
      <div class="stack">
        <hgroup>
          <h1>"Are You Still Holding On"</h1>
          <p>
            "A game of trust for two. One of you is learning to ride a bicycle, and the other has to decide, in secret, when to let go."
          </p>
        </hgroup>
        <div class="card stage">
          <Scene picture={Picture { path: :duck_pond, ridden: 7, behind: :away(0) }}>
            <Bubbles
              heard={[
                Shouted { stretch: 7, shout: :still_holding },
                Shouted { stretch: 7, shout: :got_you },
              ]}
              stretch={7}
              lingers={false}
            />
          </Scene>
        </div>
      </div>
      <div class="stack">
        if router.segments().first() == "join" {
          <p class="alert primary">
            "You've been invited to an outing. Sign in or create an account to join it."
          </p>
        }
        <SignInForm/>
      </div>
    </div>
    <section aria-label="How to play"><h2>"How to play"</h2><Rules/></section>
  </main>
}
