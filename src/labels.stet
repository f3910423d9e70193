// Everything that the screen says, in both of its languages.
import ./dictionary_file { Problem }
import ./entry_form { Field }

pub type Language = japanese | english

pub type Label =
  | idle_help
  | typing_help
  | converting_help
  | stretch_help
  | spelling_help
  | dictionary_created
  | saved
  | not_saved
  | other_version_kept
  | quit_unsaved
  | exported
  | exported_with_gaps
  | not_exported
  | no_gaps
  | no_reading
  | spelling_refused
  | form_title
  | form_help
  | field(Field)
  | refused(Problem)
  | added
  | not_added

pub data Message { label: Label, detail: Text? = none }

table in_japanese(label: Label) -> Text {
  :idle_help              => "^T 英字  ^R 再変換  ^P 読み  ^F ふりがな  ^A 単語登録  ^E 書き出し  ^Q 終了"
  :typing_help            => "Space 変換  Enter 確定  F7 カタカナ  Esc 消去"
  :converting_help        => "Space/上下 候補  左右 移動  Shift+左右 区切り  Enter 確定  Esc 取消"
  :stretch_help           => "Space 候補  左右 移動  +Shift 区切り  a-z 入力  ^A 登録  Enter 確定  Esc 取消"
  :spelling_help          => "Enter 読みを確定  Backspace 訂正  Esc 消去"
  :dictionary_created     => "新しい辞書を作りました"
  :saved                  => "保存しました"
  :not_saved              => "保存できません"
  :other_version_kept     => "ファイルが他で変更されていたため、その内容を別に残しました"
  :quit_unsaved           => "もう一度 ^Q を押すと、保存せずに本文を表示して終了します"
  :exported               => "書き出しました"
  :exported_with_gaps     => "書き出しました（赤い漢字には読みがありません。Ctrl-F で付けられます）"
  :not_exported           => "書き出せません"
  :no_gaps                => "読みのない漢字はありません"
  :no_reading             => "読みなし"
  :spelling_refused       => "よみは、かなで入力してください"
  :form_title             => "単語登録"
  :form_help              => "Tab 次の欄  ^T 英字  ^U 文字コード変換  Enter 登録  Esc 中止"
  :field(:reading)        => "よみ"
  :field(:written)        => "表記"
  :field(:cost)           => "コスト"
  :refused(:wrong_fields) => "よみ・表記・コストを入力してください"
  :refused(:bad_line_end) => "改行コードは、LF か CR LF にしてください"
  :refused(:bad_reading)  => "よみは、かなで入力してください"
  :refused(:bad_written)  => "表記は、空白を入れずに入力してください"
  :refused(:bad_cost)     => "コストは、0から4294967295までの整数で入力してください"
  :added                  => "登録しました"
  :not_added              => "登録できません"
}

table in_english(label: Label) -> Text {
  :idle_help          => "^T letters  ^R reconvert  ^P readings  ^F furigana  ^A add  ^E export  ^Q quit"
  :typing_help        => "Space convert  Enter accept  F7 katakana  Esc discard"
  :converting_help    => "Space next  Left/Right word  +Shift boundary  Enter accept  Esc cancel"
  :stretch_help       => "Space next  Left/Right word  +Shift end  a-z spell  ^A add  Enter OK  Esc cancel"
  :spelling_help      => "Enter set reading  Backspace correct  Esc discard"
  :dictionary_created => "Created a new dictionary"
  :saved              => "Saved"
  :not_saved          => "Not saved"
  :other_version_kept => "The file was changed elsewhere. That version is now in"
  :quit_unsaved       => "Press ^Q again to print the notice and quit without saving"
  :exported           => "Exported"
  :exported_with_gaps => "Exported, but the kanji in red have no readings (try Ctrl-F)"
  :not_exported       => "Not exported"
  :no_gaps            => "No kanji lacks a reading"
  :no_reading         => "no reading"
  :spelling_refused   => "Not set: the reading must be in kana"
  :form_title         => "Add a word"
  :form_help          => "Tab next field  ^T letters  ^U code point  Enter add  Esc close"
  :field(:reading)    => "Reading"
  :field(:written)    => "Written"
  :field(:cost)       => "Cost"
  :refused(problem)   => "Not added: {problem.message}"
  :added              => "Added"
  :not_added          => "Not added"
}

pub fn Language.say(self, label: Label) -> Text {
  match self {
    :japanese => in_japanese(label)
    :english => in_english(label)
  }
}

pub fn Language.tell(self, message: Message) -> Text {
  if message.detail is some(detail) {
    "{@say(message.label)}: {detail}"
  } else {
    @say(message.label)
  }
}
