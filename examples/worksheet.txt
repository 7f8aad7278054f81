EVİMİZ

1. Evlerde ışıklar yanıyor. Evet, Ali eve geç geldi.
2. Ali'nin evi çok büyük. Evdeki kediler bahçede uyuyor.
3. Evin kapısı açık mı?
4. Boşluğu doldur: Sabah ev___ çıktım.
