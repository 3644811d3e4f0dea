import ./captions { caption, remark }
import ./picture { Picture }
import ./telling { Scene, Telling }

pub view Comic(version: Telling) {
  <ol class="comic" aria-label="The comic">
    for place, scene in version.scenes() key scene.deed.doer {
      <Panel scene={scene} place={place}/>
    }
  </ol>
}

view Panel(scene: Scene, place: Int) {
  live words = caption(scene, place == 0)

  <li class="panel reads-{scene.reading().name}">
    <p class="caption">{@words.opening}<strong>{@words.slant}</strong>{@words.fact}</p>
    <Picture scene={scene}/>
    <div class="punchline">
      <q>{remark(scene.deed.doer, scene.reading())}</q>
      <span class="stamp" key={scene.reading()}>{scene.reading().title}</span>
    </div>
  </li>
}
