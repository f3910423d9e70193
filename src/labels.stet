// Everything that the screen says, in both of its languages.

pub type Language = japanese | english

pub type Label =
  | idle_help
  | typing_help
  | converting_help
  | dictionary_created
  | saved
  | not_saved
  | quit_unsaved

pub data Message { label: Label, detail: Text? = none }

table in_japanese(label: Label) -> Str {
  :idle_help          => "^T 英字  ^R 再変換  ^P 読み  ^Q 終了"
  :typing_help        => "Space 変換  Enter 確定  F7 カタカナ  Esc 消去"
  :converting_help    => "Space/上下 候補  左右 移動  Shift+左右 区切り  Enter 確定  Esc 取消"
  :dictionary_created => "新しい辞書を作りました"
  :saved              => "保存しました"
  :not_saved          => "保存できません"
  :quit_unsaved       => "もう一度 ^Q を押すと、保存せずに本文を表示して終了します"
}

table in_english(label: Label) -> Str {
  :idle_help          => "^T letters  ^R reconvert  ^P readings  ^Q quit"
  :typing_help        => "Space convert  Enter accept  F7 katakana  Esc discard"
  :converting_help    => "Space next  Left/Right word  +Shift boundary  Enter accept  Esc cancel"
  :dictionary_created => "Created a new dictionary"
  :saved              => "Saved"
  :not_saved          => "Not saved"
  :quit_unsaved       => "Press ^Q again to print the notice and quit without saving"
}

pub fn Language.say(self, label: Label) -> Text {
  match self {
    :japanese => in_japanese(label)
    :english => in_english(label)
  }
}

pub fn Language.tell(self, message: Message) -> Text {
  if message.detail is some(detail) {
    "{@say(message.label)}: {detail}"
  } else {
    @say(message.label)
  }
}
