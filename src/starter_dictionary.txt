# 一行に、よみ・表記・コストを書きます。コストが低いほど優先されます。
# Each line has a reading, a written form and a cost. A lower cost is preferred.

# 句読点と記号 Punctuation and signs
、	、	1000
。	。	1000
「	「	1000
「	『	1100
「	【	1200
」	」	1000
」	』	1100
」	】	1200
・	・	1000
・	／	1100
〜	〜	1000
！	！	1000
？	？	1000
（	（	1000
）	）	1000
：	：	1000
こめじるし	※	1000
やじるし	→	1000
やじるし	←	1100
やじるし	↑	1200
やじるし	↓	1300

# 助詞 Particles
の	の	1000
は	は	1000
が	が	1000
を	を	1000
に	に	1000
へ	へ	1000
と	と	1000
で	で	1000
も	も	1000
や	や	1000
から	から	1000
まで	まで	1000
より	より	1000
など	など	1000
ので	ので	1000

# 語尾 Endings and words that stay in kana
か	か	1500
ね	ね	1500
な	な	1500
て	て	1500
た	た	1500
だ	だ	1500
お	お	1500
ご	ご	1500
です	です	1500
でした	でした	1500
ます	ます	1500
ました	ました	1500
ません	ません	1500
ましょう	ましょう	1500
ますが	ますが	1500
し	し	1500
して	して	1500
した	した	1500
します	します	1500
しました	しました	1500
しません	しません	1500
しましょう	しましょう	1500
する	する	1500
され	され	1500
される	される	1500
いたし	いたし	1500
いたします	いたします	1500
おり	おり	1500
あり	あり	1500
ある	ある	1500
い	い	1500
いる	いる	1500
います	います	1500
ない	ない	1500
なり	なり	1500
なる	なる	1500
なって	なって	1500
ください	ください	1500
いただき	いただき	1500
いただけ	いただけ	1500
ございます	ございます	1500
ありがとう	ありがとう	1500
よろしく	よろしく	1500
おめでとう	おめでとう	1500
さん	さん	1500
この	この	1500
その	その	1500
これ	これ	1500
それ	それ	1500
こちら	こちら	1500
ここ	ここ	1500
こと	こと	1500
もの	もの	1500
ため	ため	1500
よう	よう	1500
たい	たい	1500
れ	れ	1500
られ	られ	1500
また	また	1500
なお	なお	1500
および	および	1500
ぜひ	ぜひ	1500
どうぞ	どうぞ	1500
いつも	いつも	1500
どなた	どなた	1500
でも	でも	1500
だけ	だけ	1500
ほど	ほど	1500
ごろ	ごろ	1500
ずつ	ずつ	1500
ついて	ついて	1500
つきまして	つきまして	1500
よる	よる	1500
でき	でき	1500
できる	できる	1500
ところ	ところ	1500
とおり	とおり	1500

# 町会 The association
かいらん	回覧	2000
かいらんばん	回覧板	2000
ちょうかい	町会	2000
ちょうないかい	町内会	2000
ちょうない	町内	2000
じちかい	自治会	2000
おしらせ	お知らせ	2000
あんない	案内	2000
おねがい	お願い	2000
かいちょう	会長	2000
ふくかいちょう	副会長	2000
しょき	書記	2000
かいけい	会計	2000
かんさ	監査	2000
やくいん	役員	2000
はんちょう	班長	2000
かいいん	会員	2000
かくい	各位	2000
みなさま	皆様	2000
みなさん	皆さん	2000
じゅうみん	住民	2000
せたい	世帯	2000
そうかい	総会	2000
ていれい	定例	2000
ていき	定期	2000
かいぎ	会議	2000
ぎだい	議題	2000
かいひ	会費	2000
しゅうきん	集金	2000
よさん	予算	2000
けっさん	決算	2000
ほうこく	報告	2000
ぼきん	募金	2000
きふ	寄付	2000
ぼしゅう	募集	2000
とうばん	当番	2000
たんとう	担当	2000
いにんじょう	委任状	2000
かいさい	開催	2000
じっし	実施	2000
ちゅうし	中止	2000
えんき	延期	2000
じゅんえん	順延	2000
けっこう	決行	2000
へんこう	変更	2000
よてい	予定	2000
にちじ	日時	2000
にってい	日程	2000
ばしょ	場所	2000
かいじょう	会場	2000
かいじょう	開場	2100
ないよう	内容	2000
たいしょう	対象	2000
ていいん	定員	2000
さんか	参加	2000
しゅっせき	出席	2000
けっせき	欠席	2000
しゅうごう	集合	2000
かいさん	解散	2000
うけつけ	受付	2000
もうしこみ	申し込み	2000
もうしこみ	申込	2100
しめきり	締め切り	2000
しめきり	締切	2100
もちもの	持ち物	2000
じさん	持参	2000
むりょう	無料	2000
れんらく	連絡	2000
といあわせ	問い合わせ	2000
でんわ	電話	2000
ばんごう	番号	2000
じゅうしょ	住所	2000
しめい	氏名	2000
なまえ	名前	2000
きにゅう	記入	2000
ていしゅつ	提出	2000
はいふ	配布	2000
かくにん	確認	2000
きょうりょく	協力	2000
りかい	理解	2000
ちゅうい	注意	2000
えんりょ	遠慮	2000
めいわく	迷惑	2000
かつどう	活動	2000
ちいき	地域	2000
きんじょ	近所	2000
けいじばん	掲示板	2000
かき	下記	2000
かき	夏季	2100
かき	火気	2200
いじょう	以上	2000
いじょう	異常	2100
しょうさい	詳細	2000
はいけい	拝啓	2000
けいぐ	敬具	2000
ひごろ	日頃	2000
へいそ	平素	2000
おれい	お礼	2000
おれい	御礼	2100
ばあい	場合	2000
ひつよう	必要	2000
じゅんび	準備	2000
ようい	用意	2000
きがる	気軽	2000
かぞく	家族	2000
こども	子ども	2000
こども	子供	2100
おとな	大人	2000
こうれいしゃ	高齢者	2000
ふほう	訃報	2000
ゆうびん	郵便	2000
ゆうびん	〒	2100

# 行事と暮らし Events and daily life
まつり	祭り	2000
なつまつり	夏祭り	2000
あきまつり	秋祭り	2000
ぼんおどり	盆踊り	2000
みこし	神輿	2000
れいたいさい	例大祭	2000
もちつき	餅つき	2000
はなみ	花見	2000
はなび	花火	2000
たいかい	大会	2000
うんどうかい	運動会	2000
しんねんかい	新年会	2000
けいろう	敬老	2000
たいそう	体操	2000
らじお	ラジオ	2000
もぎてん	模擬店	2000
ぼうさい	防災	2000
ぼうはん	防犯	2000
くんれん	訓練	2000
ひなん	避難	2000
ひなんじょ	避難所	2000
じしん	地震	2000
たいふう	台風	2000
かじ	火事	2000
かさい	火災	2000
しょうかき	消火器	2000
やけい	夜警	2000
ぱとろーる	パトロール	2000
さぎ	詐欺	2000
あんぜん	安全	2000
こうつう	交通	2000
つうこうどめ	通行止め	2000
こうじ	工事	2000
どうろ	道路	2000
だんすい	断水	2000
ていでん	停電	2000
せいそう	清掃	2000
そうじ	掃除	2000
いっせい	一斉	2000
ごみ	ごみ	2000
ごみ	ゴミ	2100
しげん	資源	2000
かいしゅう	回収	2000
かいしゅう	改修	2100
しゅうしゅう	収集	2000
ぶんべつ	分別	2000
かねん	可燃	2000
ふねん	不燃	2000
そだい	粗大	2000
ぐんて	軍手	2000
のみもの	飲み物	2000
たおる	タオル	2000
じてんしゃ	自転車	2000
ちゅうしゃじょう	駐車場	2000
うてん	雨天	2000
こさめ	小雨	2000
ねっちゅうしょう	熱中症	2000
けんこう	健康	2000
ぼらんてぃあ	ボランティア	2000
めーる	メール	2000
こうえん	公園	2000
こうえん	講演	2100
こうえん	後援	2200
かいかん	会館	2000
しゅうかいじょ	集会所	2000
こうみんかん	公民館	2000
せんたー	センター	2000
じんじゃ	神社	2000
けいだい	境内	2000
がっこう	学校	2000
しょうがっこう	小学校	2000
ちゅうがっこう	中学校	2000
こうてい	校庭	2000
たいいくかん	体育館	2000
くやくしょ	区役所	2000
けいさつ	警察	2000
しょうぼう	消防	2000
しょうてんがい	商店街	2000
ひろば	広場	2000
ちょうめ	丁目	2000
ばんち	番地	2000

# 日付と時刻 Dates and times
れいわ	令和	2000
ねんど	年度	2000
ことし	今年	2000
らいねん	来年	2000
こんげつ	今月	2000
らいげつ	来月	2000
まいつき	毎月	2000
まいしゅう	毎週	2000
らいしゅう	来週	2000
きょう	今日	2000
あす	明日	2000
あした	明日	2000
ほんじつ	本日	2000
とうじつ	当日	2000
よくじつ	翌日	2000
きちじつ	吉日	2000
しゅくじつ	祝日	2000
ごぜん	午前	2000
ごご	午後	2000
しょうご	正午	2000
じかん	時間	2000
きかん	期間	2000
げつようび	月曜日	2000
かようび	火曜日	2000
すいようび	水曜日	2000
もくようび	木曜日	2000
きんようび	金曜日	2000
どようび	土曜日	2000
にちようび	日曜日	2000
ついたち	1日	2000
ふつか	2日	2000
みっか	3日	2000
よっか	4日	2000
いつか	5日	2000
むいか	6日	2000
なのか	7日	2000
ようか	8日	2000
ここのか	9日	2000
とおか	10日	2000
じゅうよっか	14日	2000
はつか	20日	2000
にじゅうよっか	24日	2000

# 動詞と形容詞 Verbs and adjectives
おこない	行い	2200
おこなう	行う	2200
おこなわれ	行われ	2200
ひらき	開き	2200
ひらく	開く	2200
あつまり	集まり	2200
あつまって	集まって	2200
あつめ	集め	2200
まわして	回して	2200
まわし	回し	2200
だして	出して	2200
ださない	出さない	2200
だし	出し	2200
だし	山車	2300
もって	持って	2200
おもち	お持ち	2200
おまち	お待ち	2200
おこし	お越し	2200
きて	来て	2200
かいて	書いて	2200
よんで	読んで	2200
ごらん	ご覧	2200
はじまり	始まり	2200
おわり	終わり	2200
かわり	変わり	2200
きまり	決まり	2200
まもり	守り	2200
つかい	使い	2200
てつだい	手伝い	2200
うかがい	伺い	2200
もうしあげ	申し上げ	2200
おさそいあわせ	お誘い合わせ	2200
きをつけて	気をつけて	2200
かならず	必ず	2200
はやめ	早め	2200
くわしく	詳しく	2200
あたらしい	新しい	2200
たのしい	楽しい	2200
あつい	暑い	2200
さむい	寒い	2200
もえる	燃える	2200
もえない	燃えない	2200
たいせつ	大切	2200
まことに	誠に	2200

# 短い言葉 Short words and counters
ねん	年	2400
がつ	月	2400
じ	時	2400
ふん	分	2400
ぷん	分	2400
はん	半	2400
はん	班	2500
えん	円	2400
めい	名	2400
ばん	番	2400
ごう	号	2400
だい	第	2400
かい	会	2400
かい	回	2500
かい	階	2600
く	区	2400
ちょう	町	2400
まち	町	2400
えき	駅	2400
まえ	前	2400
あと	後	2400
うえ	上	2400
かた	方	2400
さま	様	2400
しゃ	者	2400
さき	先	2400
さき	崎	2500
さき	﨑	2600
ひ	日	2400
にち	日	2400
ひ	費	2500
ひ	火	2600
つぎ	次	2400
かく	各	2400
あさ	朝	2400
あめ	雨	2400
みず	水	2400
いえ	家	2400
ひと	人	2400
にん	人	2400
ひとり	1人	2000
ふたり	2人	2000
はる	春	2400
なつ	夏	2400
あき	秋	2400
ふゆ	冬	2400
ひがし	東	2400
みなみ	南	2400
きた	北	2400
いち	一	2400
まる	丸	2400
まる	○	2500
まる	●	2600
まる	◎	2700
よる	夜	2400
にし	西	2600

# 東京の地名 Places in Tokyo
とうきょう	東京	2300
とうきょうと	東京都	2300
こうとう	江東	2300
すみだ	墨田	2300
すみだ	隅田	2400
たいとう	台東	2300
かつしか	葛飾	2300
あだち	足立	2300
ねりま	練馬	2300
せたがや	世田谷	2300
しんじゅく	新宿	2300
しぶや	渋谷	2300
しののめ	東雲	2300
たつみ	辰巳	2300
とよす	豊洲	2300
かめいど	亀戸	2300
つくだ	佃	2300
ばくろちょう	馬喰町	2300
こうじまち	麹町	2300
おかちまち	御徒町	2300
にっぽり	日暮里	2300
やなか	谷中	2300
とねり	舎人	2300
せんじゅ	千住	2300
ぞうしがや	雑司が谷	2300
みょうがだに	茗荷谷	2300
こひなた	小日向	2300
かぐらざか	神楽坂	2300
まみあな	狸穴	2300
ひもんや	碑文谷	2300
とどろき	等々力	2300
くほんぶつ	九品仏	2300
きぬた	砧	2300
しゃくじい	石神井	2300
こうじや	糀谷	2300
ししぼね	鹿骨	2300
ふっさ	福生	2300

# 名字 Family names
さとう	佐藤	2300
すずき	鈴木	2300
たかはし	高橋	2300
たかはし	髙橋	2400
たなか	田中	2300
いとう	伊藤	2300
いとう	伊東	2400
わたなべ	渡辺	2300
わたなべ	渡邊	2400
わたなべ	渡邉	2500
やまもと	山本	2300
やまだ	山田	2300
まつもと	松本	2300
なかむら	中村	2300
こばやし	小林	2300
かとう	加藤	2300
よしだ	吉田	2300
よしだ	𠮷田	2400
さいとう	斎藤	2300
さいとう	斉藤	2400
さいとう	齋藤	2500
さいとう	齊藤	2600
やまざき	山崎	2300
やまざき	山﨑	2400
はせがわ	長谷川	2300
はっとり	服部	2300
いがらし	五十嵐	2300
あずま	東	2300
しょうじ	庄司	2300
しょうじ	東海林	2400
たかなし	高梨	2300
たかなし	小鳥遊	2400
みたらい	御手洗	2300

# 一字のかな Single kana, so that a word that isn't listed stays in kana
あ	あ	4000
う	う	4000
え	え	4000
き	き	4000
く	く	4000
け	け	4000
こ	こ	4000
さ	さ	4000
す	す	4000
せ	せ	4000
そ	そ	4000
ち	ち	4000
つ	つ	4000
ぬ	ぬ	4000
ひ	ひ	4000
ふ	ふ	4000
ほ	ほ	4000
ま	ま	4000
み	み	4000
む	む	4000
め	め	4000
ゆ	ゆ	4000
よ	よ	4000
ら	ら	4000
り	り	4000
る	る	4000
ろ	ろ	4000
わ	わ	4000
ん	ん	4000
ぎ	ぎ	4000
ぐ	ぐ	4000
げ	げ	4000
ざ	ざ	4000
じ	じ	4000
ず	ず	4000
ぜ	ぜ	4000
ぞ	ぞ	4000
ど	ど	4000
ば	ば	4000
び	び	4000
ぶ	ぶ	4000
べ	べ	4000
ぼ	ぼ	4000

# 単漢字 Single kanji for spelling out names
あ	阿	4500
あ	亜	4600
あお	青	3300
あか	赤	3300
あら	荒	3300
あら	新	3400
い	井	4500
い	伊	4600
いけ	池	3300
いし	石	3300
いずみ	泉	3300
いた	板	3300
いま	今	3300
いわ	岩	3300
う	宇	4500
うち	内	3300
うめ	梅	3300
うら	浦	3300
え	江	4500
お	小	4500
お	尾	4600
お	雄	4700
おお	大	3300
おか	岡	3300
おく	奥	3300
か	加	4500
か	火	4600
か	香	4700
かね	金	3300
かみ	上	3300
かみ	神	3400
かわ	川	3300
かわ	河	3400
き	記	4500
き	木	4600
きく	菊	3300
く	久	4500
く	九	4600
くち	口	3300
くぼ	窪	3300
くま	熊	3300
くら	倉	3300
くら	蔵	3400
くろ	黒	3300
げつ	月	3300
こ	子	4500
こ	小	4600
こ	古	4700
ご	五	4500
さ	佐	4500
さか	坂	3300
さか	阪	3400
さくら	桜	3300
さくら	櫻	3400
さと	里	3300
さわ	沢	3300
さわ	澤	3400
さん	三	3300
した	下	3300
しば	芝	3300
しば	柴	3400
しま	島	3300
しま	嶋	3400
じゅう	十	3300
しろ	白	3300
しろ	城	3400
しん	新	3300
すい	水	3300
すぎ	杉	3300
すな	砂	3300
せ	瀬	4500
せき	関	3300
せん	千	3300
た	田	4500
た	太	4600
た	多	4700
たか	高	3300
たか	髙	3400
たか	鷹	3500
たき	滝	3300
たき	瀧	3400
たけ	竹	3300
たけ	武	3400
たに	谷	3300
つ	津	4500
つか	塚	3300
つき	月	3300
つじ	辻	3300
つる	鶴	3300
てら	寺	3300
と	戸	4500
と	都	4600
ど	土	4500
とく	徳	3300
とく	德	3400
とみ	富	3300
とみ	冨	3400
とり	鳥	3300
なか	中	3300
なか	仲	3400
なが	長	3300
なが	永	3400
に	二	4500
ぬま	沼	3300
ね	根	4500
の	野	4500
は	羽	4500
は	葉	4600
はし	橋	3300
はた	畑	3300
はな	花	3300
はま	浜	3300
はま	濱	3400
はやし	林	3300
はら	原	3300
ひら	平	3300
ひろ	広	3300
ひろ	廣	3400
ふか	深	3300
ふく	福	3300
ふじ	藤	3300
ふる	古	3300
べ	部	4500
べ	辺	4600
べ	邊	4700
べ	邉	4800
ほし	星	3300
ほり	堀	3300
まつ	松	3300
み	美	4500
み	見	4600
み	三	4700
みや	宮	3300
むら	村	3300
もく	木	3300
もと	本	3300
もと	元	3400
もり	森	3300
や	谷	4500
や	矢	4600
や	屋	4700
やなぎ	柳	3300
やま	山	3300
よこ	横	3300
よし	吉	3300
よし	𠮷	3400
よん	四	3300
ろく	六	3300
なな	七	3300
はち	八	3300
ろう	郎	3300
わ	和	4500
きん	金	3300
くも	雲	3300
がわ	川	3300
ぐち	口	3300
ざか	坂	3300
ざき	崎	3300
ざき	﨑	3400
ざわ	沢	3300
ざわ	澤	3400
じま	島	3300
じま	嶋	3400
だ	田	4500
づか	塚	3300
ばし	橋	3300
ばら	原	3300
ぼり	堀	3300
