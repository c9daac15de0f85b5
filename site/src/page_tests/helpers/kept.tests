// What a tab's browser keeps. Players' browsers have these keys, so the tests spell them out for
// themselves. An evening goes by its address, such as "night-3".
import test_tabs { BrowserTab }

fn log_key(evening: Str) -> Text { "uncooking-fridge.moves.{evening}" }

pub fn kept_log(tab: BrowserTab, evening: Str) -> Text? { tab.stored(:local, log_key(evening)) }

pub fn store_log(tab: BrowserTab, evening: Str, text: Str) {
  tab.store(:local, log_key(evening), text)
}

pub fn store_diary(tab: BrowserTab, text: Str) { tab.store(:local, "uncooking-fridge.diary", text) }

pub fn store_muted(tab: BrowserTab, text: Str) { tab.store(:local, "uncooking-fridge.muted", text) }
