of˜“bÌÅ Å¸ÜáÍð][ç¶¸+üàeñ_
æ*?ÐÒ}ÔßY