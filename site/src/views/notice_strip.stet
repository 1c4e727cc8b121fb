import icons { Icon }
import page
import ../notice

// A notice lies on the lake, where there's nothing to press. The strip is always drawn, so that a
// screen reader announces what comes into it.
pub view NoticeStrip() {
  var is_lake_in_sight = true

  task watch_lake {
    run while notice.current is not none

    loop {
      lake = page.rect("#lake") else panic("the stage always has a lake")
      (_, window_height) = Window.size()
      @is_lake_in_sight = 0.0 <= lake.y and lake.y + lake.height <= F64(window_height)
      await Window.wait_for(["scroll", "resize"])
    }
  }

  <div class="notice-strip" role="status">
    if notice.current is some(shown) {
      <div class="notice" class.adrift={not @is_lake_in_sight}>
        <span>{shown.text}</span>
        <button class="plain" aria-label="Dismiss" on.click={notice.dismiss()}>
          <Icon name={icons.x}/>
        </button>
      </div>
    }
  </div>
}
