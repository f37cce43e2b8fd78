import ./rules/model { Serial }
import ./workshop { Workshop }

view Page() {
  <div class="page">
    <header><h1>"Teeth on Every Sprocket"</h1></header>
    <Workshop serial={Serial { model: :whisk, number: 1 }}/>
  </div>
}
