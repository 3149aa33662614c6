＃ 溶接セルの１サイクル
１ ワーク投入
｜
＋＝＝＝＝＝＝＝＝＝＝＝＋
｜                      ｜
｜                      ＋－－－－－－－－－＋
２ 搬送［ハンド］       ｜                  ｜
｜                      ４ 清掃［治具1］    ５ 検査［治具1、カメラ］
３ クランプ［治具１］   ｜                  ｜
｜                      ＋－－－－－－－－－＋
｜                      ｜
＋＝＝＝＝＝＝＝＝＝＝＝＋
｜
６ 溶接［治具１］
