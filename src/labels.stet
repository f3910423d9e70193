// Everything that the screen says, in both of its languages.

pub type Language = japanese | english

pub type Label = idle_help | typing_help | converting_help

table wording(label: Label) -> (Str, Str) {
  :idle_help       => ("^T 英字  ^R 再変換  ^P 読み  ^Q 終了", "^T letters  ^R reconvert  ^P readings  ^Q quit")
  :typing_help     => ("Space 変換  Enter 確定  F7 カタカナ  Esc 消去", "Space convert  Enter accept  F7 katakana  Esc discard")
  :converting_help => ("Space/上下 候補  左右 移動  Shift+左右 区切り  Enter 確定  Esc 取消", "Space next  Left/Right word  +Shift boundary  Enter accept  Esc cancel")
}

pub fn Language.say(self, label: Label) -> Text {
  (japanese, english) = wording(label)
  match self {
    :japanese => japanese
    :english => english
  }
}
