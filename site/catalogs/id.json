{
  "deps/extra/data_table/data_table.Say.table_search: Search": "Cari",
  "deps/extra/data_table/data_table.Say.table_filter: Filter by {column}": "Saring menurut {column}",
  "deps/extra/data_table/data_table.Say.table_filter_in_use: Filter by {column} ({count, number})": "Saring menurut {column} ({count, number})",
  "deps/extra/data_table/data_table.Say.table_yes: Yes": "Ya",
  "deps/extra/data_table/data_table.Say.table_no: No": "Tidak",
  "deps/extra/data_table/data_table.Say.table_number: {n, number}": "{n, number}",
  "deps/extra/data_table/data_table.Say.table_reset: Reset": "Atur ulang",
  "deps/extra/data_table/data_table.Say.table_columns: Columns": "Kolom",
  "deps/extra/data_table/data_table.Say.table_resize: Resize {column}": "Ubah lebar {column}",
  "deps/extra/data_table/data_table.Say.table_sort: Sort by": "Urutkan menurut",
  "deps/extra/data_table/data_table.Say.table_unsorted: Default order": "Urutan bawaan",
  "deps/extra/data_table/data_table.Say.table_ascending: {column}, ascending": "{column}, naik",
  "deps/extra/data_table/data_table.Say.table_descending: {column}, descending": "{column}, turun",
  "deps/extra/data_table/data_table.Say.table_sort_rank: {column}, sort {rank, number}": "{column}, urutan {rank, number}",
  "deps/extra/data_table/data_table.Say.table_blank: (blank)": "(kosong)",
  "deps/extra/data_table/data_table.Say.table_loading: Loading…": "Memuat…",
  "deps/extra/data_table/data_table.Say.table_no_rows: Nothing here yet": "Belum ada apa-apa",
  "deps/extra/data_table/data_table.Say.table_no_matches: No results": "Tidak ada hasil",
  "deps/extra/data_table/data_table.Say.table_no_matches_hint: Try other words, or fewer filters.": "Coba kata lain, atau kurangi saringan.",
  "deps/extra/data_table/data_table.Say.table_clear_filters: Clear filters": "Hapus saringan",
  "deps/extra/data_table/data_table.Say.table_select_row: Select {row}": "Pilih {row}",
  "deps/extra/data_table/data_table.Say.table_select_page: Select all rows shown": "Pilih semua baris yang tampil",
  "deps/extra/data_table/data_table.Say.table_select_all: Select all {total, number}": "Pilih semua {total, number}",
  "deps/extra/data_table/data_table.Say.table_selected: {count, number} of {total, number} selected": "{count, number} dari {total, number} dipilih",
  "deps/extra/data_table/data_table.Say.table_clear_selection: Clear selection": "Hapus pilihan",
  "deps/extra/data_table/data_table.Say.table_showing: {first, number}–{last, number} of {total, number}": "{first, number}–{last, number} dari {total, number}",
  "deps/extra/data_table/data_table.Say.table_page_size: Rows per page": "Baris per halaman",
  "deps/extra/data_table/pagination.Say.pagination_pages: Pages": "Halaman",
  "deps/extra/data_table/pagination.Say.pagination_page: Page {page, number}": "Halaman {page, number}",
  "deps/extra/data_table/pagination.Say.pagination_number: {page, number}": "{page, number}",
  "deps/extra/data_table/pagination.Say.pagination_previous: Previous page": "Halaman sebelumnya",
  "deps/extra/data_table/pagination.Say.pagination_next: Next page": "Halaman berikutnya",
  "site/src/alert_list.Say.repacked: {name} changed “{title}”, so your acceptance is canceled. Inspect it again, or take it out of your bag.": "{name} mengubah “{title}”, jadi persetujuan Anda batal. Periksa lagi, atau keluarkan dari koper Anda.",
  "site/src/alert_list.Say.taken_back: {name} canceled your acceptance of “{title}”. Take it out of your bag, and return it to its sender.": "{name} membatalkan persetujuan Anda untuk “{title}”. Keluarkan dari koper, lalu kembalikan kepada penitipnya.",
  "site/src/alert_list.Say.given_back: {name} canceled the acceptance of “{title}”. Collect it, and find another carrier.": "{name} membatalkan persetujuan untuk “{title}”. Ambil titipan itu, lalu cari pembawa lain.",
  "site/src/alert_list.Say.held: When it was accepted, it weighed {weight} and held {contents}.": "Saat disetujui, beratnya {weight} dan isinya {contents}.",
  "site/src/alert_list.Say.sender: Its sender is {name}.": "Penitipnya {name}.",
  "site/src/alert_list.Say.rescheduled: {name}, who is carrying “{title}”, has changed their trip.": "{name}, yang membawa “{title}”, mengubah perjalanannya.",
  "site/src/alert_list.Say.leaves: They leave on {date} at {hour}, Saudi time.": "Ia berangkat {date} pukul {hour} waktu Saudi.",
  "site/src/alert_list.Say.lands: Your parcel lands on {date}, on {flight}.": "Titipan Anda tiba pada {date}, dengan {flight}.",
  "site/src/bag_card.Say.leaves: Leaves {date} at {hour}, Saudi time": "Berangkat {date} pukul {hour} waktu Saudi",
  "site/src/bag_card.Say.lands: {flight} · lands {date}": "{flight} · tiba {date}",
  "site/src/bag_card.Say.spare: {weight} spare": "Sisa {weight}",
  "site/src/bag_card.Say.over: {weight} over": "Lebih {weight}",
  "site/src/bag_card.Say.bag: Bag {weight}": "Koper {weight}",
  "site/src/bag_card.Say.parcels: Parcels {weight}": "Titipan {weight}",
  "site/src/overview_screen.Say.parcels: {count, plural, one {# parcel} other {# parcels}}": "{count, plural, other {# titipan}}",
  "site/src/bag_card.Say.limit: Limit {weight}": "Batas {weight}",
  "site/src/bag_card.Say.room_to: Room to {city}": "Sisa sampai {city}",
  "site/src/carrier_card.Say.arrival: Lands in {city} on {date}, on {flight}": "Tiba di {city} pada {date}, dengan {flight}",
  "site/src/carrier_card.Say.hand_over_from: You can mark it as handed over from {date}, once you've landed.": "Anda bisa menandainya sudah diserahkan mulai {date}, setelah Anda mendarat.",
  "site/src/carrier_search.Say.room: Room for {weight} · lands <date>{date}</date>": "Muat {weight} · tiba <date>{date}</date>",
  "site/src/carrier_search.Say.ask: Ask {name}": "Minta tolong {name}",
  "site/src/carrier_search.Say.stop_asking: Stop asking {name}": "Batalkan permintaan kepada {name}",
  "site/src/carrier_search.Say.more: Show {count} more": "Tampilkan {count} lagi",
  "site/src/home_screen.Say.fitting: {count, plural, one {# parcel fits} other {# parcels fit}} your bag": "{count, plural, other {# titipan}} muat di koper Anda",
  "site/src/inspection.Say.asks: {name} asks you to carry this": "{name} meminta Anda membawa titipan ini",
  "site/src/inspection.Say.fits: It fits on every flight that it would ride, with {weight} to spare.": "Muat di setiap penerbangan yang dilaluinya, dan masih sisa {weight}.",
  "site/src/inspection.Say.offered: You have offered. Once {name} asks you, you can inspect it and accept.": "Anda sudah menawarkan diri. Setelah {name} meminta, Anda bisa memeriksa dan menyetujuinya.",
  "site/src/inspection.Say.too_heavy: You only have room for {weight} as far as there.": "Sisa bagasi Anda sampai ke sana hanya {weight}.",
  "site/src/inspection.Say.in_person: I opened it in person. Nothing else is in it, and it weighs no more than {weight}.": "Saya sudah membukanya sendiri. Tidak ada isi lain, dan beratnya tidak lebih dari {weight}.",
  "site/src/overview_screen.Say.of_pilgrims: {count, plural, one {of # pilgrim} other {of # pilgrims}}": "{count, plural, other {dari # jemaah}}",
  "site/src/parcel_form.Say.item: Item {number}": "Barang {number}",
  "site/src/parcel_form.Say.quantity: How many of item {number}": "Jumlah barang {number}",
  "site/src/parcel_form.Say.remove: Remove item {number}": "Hapus barang {number}",
  "site/src/trip_screen.Say.remove: Remove flight {number}": "Hapus penerbangan {number}",
  "site/src/parcel_form.Say.accepted: {name} has accepted this parcel. Changing its weight, contents or destination cancels that, and they will have to inspect it again.": "{name} sudah setuju membawa titipan ini. Mengubah berat, isi, atau tujuannya membatalkan persetujuan itu, dan titipan harus diperiksa lagi.",
  "site/src/parcel_parts.Say.accepted: Accepted by {name}": "Disetujui {name}",
  "site/src/parcel_parts.Say.on_its_way: On its way with {name}": "Dalam perjalanan bersama {name}",
  "site/src/parcel_parts.Say.handed_over: Handed over by {name}": "Sudah diserahkan oleh {name}",
  "site/src/parcel_parts.Say.disabled: {name} is no longer in the group": "{name} tidak lagi dalam rombongan",
  "site/src/parcel_parts.Say.sent_to: Sent by {name} · going to {city}": "Titipan dari {name} · tujuan {city}",
  "site/src/parcel_parts.Say.banned: Airlines usually ban this from checked bags: {items}.": "Maskapai biasanya melarang ini di bagasi tercatat: {items}.",
  "site/src/people_screen.Say.let_in: Let {name} in": "Izinkan {name} masuk",
  "site/src/people_screen.Say.manage: Manage {email}": "Kelola {email}",
  "site/src/people_screen.Say.make: Make {role}": "Jadikan {role}",
  "site/src/trip_screen.Say.flight: Flight {number}": "Penerbangan {number}",
  "site/src/trip_screen.Say.leg: {flight} · Limit {weight} · lands {date}": "{flight} · Batas {weight} · tiba {date}",
  "site/src/carrier_search.Say.plan_for: Plan it for {name}": "Rencanakan untuk {name}",
  "site/src/home_screen.Say.in_all: {weight} in all": "Total {weight}",
  "site/src/home_screen.Say.planned_carrier: Planned carrier: {name}": "Rencana pembawa: {name}",
  "site/src/home_screen.Say.ask: Ask {name}": "Minta tolong {name}",
  "document: Spare Kilos Going Home": "Spare Kilos: titip oleh-oleh pulang",
  "text: Keep mine": "Pakai punya saya",
  "text: Use theirs": "Pakai yang terbaru",
  "text: This changed while you were editing.": "Ini berubah saat Anda menyuntingnya.",
  "text: This isn't valid.": "Isian ini tidak sah.",
  "text: Enter a whole number.": "Masukkan bilangan bulat.",
  "text: Enter a plain number such as 1.5, with at most 1 decimal place.": "Masukkan angka seperti 1,5, dengan paling banyak 1 angka desimal.",
  "text: Enter a plain number such as {example}, with at most {count} decimal places.": "Masukkan angka seperti {example}, dengan paling banyak {count} angka desimal.",
  "text: Enter a date.": "Masukkan tanggal.",
  "text: Enter a time.": "Masukkan jam.",
  "text: Choose one of the options.": "Pilih salah satu dari daftar.",
  "text: Part of this form may not have loaded. Continue anyway?": "Sebagian formulir ini mungkin belum termuat. Tetap lanjutkan?",
  "text: This form hasn't finished loading. Please try again.": "Formulir ini belum selesai dimuat. Silakan coba lagi.",
  "text: This page changed before you could answer “{text}”": "Halaman ini berubah sebelum Anda menjawab “{text}”",
  "text: Signing out. Please keep this page open while your changes are sent.": "Sedang keluar. Biarkan halaman ini terbuka selama perubahan Anda dikirim.",
  "text: You're signed out on this device. Waiting for the server.": "Anda sudah keluar di perangkat ini. Menunggu server.",
  "text: There's nothing at this address.": "Tidak ada apa-apa di alamat ini.",
  "text: That wasn't saved, because the server can't be reached. Please try again.": "Tidak tersimpan, karena server tidak dapat dihubungi. Silakan coba lagi.",
  "text: Something wasn't saved, because you were being signed in or out. Please try again.": "Ada yang tidak tersimpan, karena Anda sedang masuk atau keluar. Silakan coba lagi.",
  "text: {reason} An earlier try may have been saved, so please check.": "{reason} Percobaan sebelumnya mungkin sudah tersimpan, jadi mohon periksa.",
  "text: Part of it may have been done, so please check.": "Sebagian mungkin sudah dikerjakan, jadi mohon periksa.",
  "text: That wasn't saved, because this has changed since you opened it. Please check it and try again.": "Tidak tersimpan, karena ini berubah sejak Anda membukanya. Periksa, lalu coba lagi.",
  "text: A change wasn't kept, because its item has been closed, replaced or removed.": "Satu perubahan tidak disimpan, karena datanya sudah ditutup, diganti, atau dihapus.",
  "text: Waiting for the server. Please keep this page open.": "Menunggu server. Biarkan halaman ini terbuka.",
  "text: This page couldn't be brought up to date. It will keep trying.": "Halaman ini belum bisa diperbarui, dan akan terus mencoba.",
  "text: It will keep trying.": "Halaman ini akan terus mencoba.",
  "text: That was saved, but this page couldn't be brought up to date. {reason}": "Sudah tersimpan, tetapi halaman ini belum bisa diperbarui. {reason}",
  "text: A change made by the previous account may or may not have been saved.": "Perubahan dari akun sebelumnya belum tentu tersimpan.",
  "text: Your last change may not have been saved before you left. Please check.": "Perubahan terakhir Anda mungkin belum tersimpan saat Anda pergi. Mohon periksa.",
  "text: Your last change wasn't saved before you left.": "Perubahan terakhir Anda belum tersimpan saat Anda pergi.",
  "text: There have been too many tries. Please wait a while, and try again.": "Terlalu banyak percobaan. Tunggu sebentar, lalu coba lagi.",
  "text: Your earlier try was saved, so this one wasn't sent. Please check.": "Percobaan sebelumnya sudah tersimpan, jadi yang ini tidak dikirim. Mohon periksa.",
  "text: Your earlier try may have been saved, so this one wasn't sent. Please check, and try again if you still need to.": "Percobaan sebelumnya mungkin sudah tersimpan, jadi yang ini tidak dikirim. Periksa, lalu coba lagi jika masih perlu.",
  "text: That didn't get through, and wasn't saved. Please try again.": "Tidak terkirim, dan tidak tersimpan. Silakan coba lagi.",
  "text: This page is out of date. Please reload it.": "Halaman ini sudah usang. Silakan muat ulang.",
  "text: That was saved, but this page is out of date. Please reload it.": "Sudah tersimpan, tetapi halaman ini sudah usang. Silakan muat ulang.",
  "text: That was saved, but the server's reply was lost. Please reload the page.": "Sudah tersimpan, tetapi jawaban server hilang. Silakan muat ulang halaman.",
  "text: The server isn't answering, so your change may not have been saved. This page will keep checking.": "Server tidak menjawab, jadi perubahan Anda mungkin belum tersimpan. Halaman ini akan terus memeriksa.",
  "text: The change that this page was checking on was saved after all.": "Perubahan tadi ternyata sudah tersimpan.",
  "text: That was the same as your earlier try, so it's been saved only once.": "Ini sama dengan percobaan sebelumnya, jadi hanya disimpan sekali.",
  "text: The server refused to sign you out, so you may still be signed in.": "Server menolak mengeluarkan Anda, jadi Anda mungkin masih masuk.",
  "text: The server didn't answer. Please try again.": "Server tidak menjawab. Silakan coba lagi.",
  "text: You're signed in now. Please try again.": "Anda sudah masuk. Silakan coba lagi.",
  "text: Done": "Selesai",
  "text: Dismiss": "Tutup",
  "text: Enter the year in full.": "Tulis tahunnya dengan lengkap.",
  "text: That could be two numbers. Write {whole} or {decimal}.": "Angka itu bisa berarti dua hal. Tulis {whole} atau {decimal}.",
  "text: You typed {typed}, which this field would take for {value}.": "Anda mengetik {typed}, yang akan dibaca sebagai {value}.",
  "text: A row": "Satu baris",
  "text: {row} was removed while you were editing, and you've changed it.": "{row} dihapus saat Anda menyunting, padahal Anda mengubahnya.",
  "text: {row} changed while you were editing, and you've removed it.": "{row} berubah saat Anda menyunting, padahal Anda menghapusnya.",
  "text: These were put in another order while you were editing.": "Urutannya berubah saat Anda menyunting.",
  "text: This changed to “{text}” while you were editing.": "Ini berubah menjadi “{text}” saat Anda menyunting.",
  "text: This page has changed, and your text may not have been saved. You had typed: “{text}”": "Halaman ini berubah, dan tulisan Anda mungkin belum tersimpan. Tadi Anda mengetik: “{text}”",
  "text: This page changed as it loaded, so nothing was done. Please try again.": "Halaman ini berubah saat dimuat, jadi tidak ada yang dikerjakan. Silakan coba lagi.",
  "text: Some of what you typed was missed while the form was busy. Please check the form before you send it.": "Sebagian ketikan Anda terlewat saat formulir sibuk. Periksa formulir sebelum mengirimnya.",
  "text: The form was busy, so it didn't take what you typed: “{text}”": "Formulir sedang sibuk, jadi ketikan ini tidak masuk: “{text}”",
  "text: The form was busy, so your last press didn't count.": "Formulir sedang sibuk, jadi ketukan terakhir Anda tidak dihitung.",
  "text: This is required.": "Wajib diisi.",
  "text: Some changes haven't been saved. Sign out anyway?": "Ada perubahan yang belum tersimpan. Tetap keluar?",
  "text: That changed just as you pressed it, so nothing was done. Please check it and press again.": "Ini berubah tepat saat Anda menekannya, jadi tidak ada yang dikerjakan. Periksa, lalu tekan lagi.",
  "text: Please sign in.": "Silakan masuk.",
  "text: The server refused that.": "Server menolaknya.",
  "text: Something went wrong.": "Terjadi kesalahan.",
  "text: The server can't be reached. Please try again.": "Server tidak dapat dihubungi. Silakan coba lagi.",
  "text: This may or may not have been saved. Please check.": "Ini belum tentu tersimpan. Mohon periksa.",
  "text: This page did not load fully.": "Halaman ini tidak termuat seluruhnya.",
  "text: Reload": "Muat ulang",
  "text: (what you haven't saved will be lost)": "(yang belum Anda simpan akan hilang)",
  "text: What you had typed here has been put back.": "Ketikan Anda sebelumnya sudah dikembalikan.",
  "text: Name the parcel, in up to 60 characters.": "Beri nama titipan, paling banyak 60 karakter.",
  "text: Enter a name of up to 100 characters.": "Masukkan nama, paling banyak 100 karakter.",
  "text: Enter a phone number, such as 0812 3456 7890.": "Masukkan nomor telepon, misalnya 0812 3456 7890.",
  "text: Keep this to 100 characters.": "Paling banyak 100 karakter.",
  "text: Enter a number from 1 to 999.": "Masukkan angka 1 sampai 999.",
  "text: List from 1 to 40 items.": "Tuliskan 1 sampai 40 barang.",
  "text: Say what this is, in up to 80 characters.": "Sebutkan barangnya, paling banyak 80 karakter.",
  "text: Enter a weight from 0 to 200 kg.": "Masukkan berat 0 sampai 200 kg.",
  "text: Enter a weight from 0.1 to 50 kg.": "Masukkan berat 0,1 sampai 50 kg.",
  "text: Enter from 1 to 6 flights.": "Masukkan 1 sampai 6 penerbangan.",
  "text: Enter a flight number, such as GA 981.": "Masukkan nomor penerbangan, misalnya GA 981.",
  "text: Saved": "Tersimpan",
  "text: Where to find me": "Cara menemui saya",
  "text: The whole group sees this, so that they can meet you with a parcel.": "Seluruh rombongan bisa melihat ini, agar dapat menemui Anda dengan titipannya.",
  "text: Hotel and room": "Hotel dan kamar",
  "text: WhatsApp number": "Nomor WhatsApp",
  "text: Save": "Simpan",
  "text: Name": "Nama",
  "text: Change name": "Ganti nama",
  "text: Your account": "Akun Anda",
  "text: Current password": "Kata sandi sekarang",
  "text: New password": "Kata sandi baru",
  "text: Change password": "Ganti kata sandi",
  "text: Your password has been changed.": "Kata sandi Anda sudah diganti.",
  "text: Got it": "Mengerti",
  "text: Tell them that you've joined. This page opens by itself once you're in.": "Beri tahu ketua bahwa Anda sudah mendaftar. Halaman ini terbuka sendiri setelah Anda diizinkan.",
  "text: Sign out": "Keluar",
  "text: Back to my trip": "Kembali ke perjalanan saya",
  "text: My bag": "Koper saya",
  "text: You've set off. Travel safely!": "Anda sudah berangkat. Semoga selamat sampai tujuan!",
  "text: Edit my trip": "Ubah perjalanan",
  "text: You aren't offering your spare kilos, so nobody can ask you to carry.": "Anda tidak menawarkan sisa bagasi, jadi tidak ada yang bisa menitip.",
  "text: you collect your bag": "koper Anda ambil",
  "text: bag checked through": "koper diteruskan",
  "text: Kilos to spare": "Sisa bagasi",
  "text: Nobody is offering room at the moment.": "Belum ada yang menawarkan sisa bagasi.",
  "text: Board": "Papan",
  "text: Airport": "Bandara",
  "text: Every airport": "Semua bandara",
  "text: Post a parcel": "Buat titipan",
  "text: Looking for room": "Mencari pembawa",
  "text: No parcel is waiting for a carrier.": "Tidak ada titipan yang menunggu pembawa.",
  "text: Fits your bag": "Muat di koper Anda",
  "text: Cancel this acceptance?": "Batalkan persetujuan ini?",
  "text: The parcel goes back to its sender, and needs a carrier again.": "Titipan kembali kepada penitipnya, dan perlu pembawa lagi.",
  "text: Yes, cancel it": "Ya, batalkan",
  "text: Keep it": "Jangan",
  "text: Carrier": "Pembawa",
  "text: Mark as handed over": "Tandai sudah diserahkan",
  "text: Give it back": "Kembalikan",
  "text: Take it back": "Ambil kembali",
  "text: Cancel the acceptance": "Batalkan persetujuan",
  "text: Has the parcel been handed over?": "Apakah titipan sudah diserahkan?",
  "text: This can't be undone.": "Ini tidak bisa dibatalkan.",
  "text: Yes, it has": "Ya, sudah",
  "text: Can't take it now": "Kini tidak bisa membawa",
  "text: Asked to inspect it": "Diminta memeriksa",
  "text: Has offered": "Menawarkan diri",
  "text: Said no": "Menolak",
  "text: Cancel": "Batal",
  "text: Ask": "Minta tolong",
  "text: Who can take it": "Siapa yang bisa membawa",
  "text: Nobody who will be at that airport has enough room yet. Try splitting the parcel in two, or sending it to a bigger airport nearby.": "Belum ada yang ke bandara itu dengan sisa bagasi yang cukup. Coba bagi titipan menjadi dua, atau kirim ke bandara besar terdekat.",
  "text: Checked against every flight as far as that airport. The first to inspect and accept the parcel carries it.": "Sudah dicocokkan dengan setiap penerbangan sampai bandara itu. Yang pertama memeriksa dan setuju akan membawanya.",
  "text: City or airport code": "Kota atau kode bandara",
  "text: Parcels I'm sending": "Yang saya titipkan",
  "text: Too much for your bag? Post a parcel, and see which companions have room.": "Koper terlalu berat? Buat titipan, dan lihat siapa yang punya sisa bagasi.",
  "text: Someone has offered": "Ada yang menawarkan diri",
  "text: My trip": "Perjalanan",
  "text: Add your room or WhatsApp number, so that companions can find you.": "Tambahkan kamar atau nomor WhatsApp, agar Anda mudah ditemui.",
  "text: You've been asked to carry": "Anda diminta membawa",
  "text: Meet and inspect it": "Temui dan periksa",
  "text: Parcels I'm carrying": "Titipan yang saya bawa",
  "text: Start with your bag": "Mulai dari koper Anda",
  "text: Enter its weight and your flights home, to see how many kilos you have spare or over.": "Masukkan beratnya dan penerbangan pulang Anda, untuk melihat sisa atau kelebihannya.",
  "text: Enter my trip": "Isi perjalanan saya",
  "text: You answer for everything in your bag. Open the parcel together, and tick each thing as you see it.": "Anda bertanggung jawab atas seluruh isi koper Anda. Buka titipan bersama-sama, dan centang setiap barang yang Anda lihat.",
  "text: Accept this parcel": "Setuju membawa titipan ini",
  "text: Enter your trip first, to see whether this fits.": "Isi perjalanan Anda dulu, untuk melihat apakah ini muat.",
  "text: You've already set off, so you can't take more parcels.": "Anda sudah berangkat, jadi tidak bisa menambah titipan.",
  "text: You aren't offering your spare kilos.": "Anda tidak menawarkan sisa bagasi.",
  "text: You don't collect your bag at this parcel's airport.": "Anda tidak mengambil koper di bandara tujuan titipan ini.",
  "text: Could you carry this?": "Bisakah Anda membawanya?",
  "text: Offer to carry it": "Tawarkan diri",
  "text: I can't take it": "Saya tidak bisa membawanya",
  "text: Overview": "Ringkasan",
  "text: People": "Jemaah",
  "text: Your menu": "Menu Anda",
  "text: Sign in again": "Masuk lagi",
  "text: Still unplaced": "Belum ada pembawa",
  "text: Placed": "Sudah ada pembawa",
  "text: Bags over a limit": "Koper melebihi batas",
  "text: No trip yet": "Belum isi perjalanan",
  "text: Unplaced parcels": "Belum dibawa",
  "text: Placed parcels": "Sudah dibawa",
  "text: Bags": "Koper",
  "text: Going to": "Tujuan",
  "text: Departure": "Keberangkatan",
  "text: Own bag": "Koper sendiri",
  "text: Parcels": "Titipan",
  "text: Tightest flight": "Sisa terkecil",
  "text: Parcel": "Titipan",
  "text: Sender": "Penitip",
  "text: Weight": "Berat",
  "text: Bags it fits": "Koper yang muat",
  "text: Why it's waiting": "Kendala",
  "text: Its carrier is disabled": "Pembawanya dinonaktifkan",
  "text: Nobody offers to go there": "Tidak ada tawaran ke sana",
  "text: Too heavy for any bag": "Terlalu berat untuk semua koper",
  "text: Everyone with room said no": "Semua yang muat menolak",
  "text: Sender needs to ask": "Penitip perlu meminta",
  "text: Waiting for inspection": "Menunggu diperiksa",
  "text: No parcel has been accepted yet.": "Belum ada titipan yang disetujui.",
  "text: Post and find a carrier": "Simpan dan cari pembawa",
  "text: What is it?": "Titipan apa ini?",
  "text: Dates for the neighbors": "Kurma untuk tetangga",
  "text: Weight, with its wrapping": "Berat, dengan bungkusnya",
  "text: Everything in it": "Seluruh isinya",
  "text: Your carrier will open the parcel and check it against this list, so leave nothing out.": "Pembawa akan membuka titipan dan mencocokkannya dengan daftar ini, jadi jangan ada yang terlewat.",
  "text: Box of Ajwa dates": "Kotak kurma Ajwa",
  "text: Add an item": "Tambah barang",
  "text: Who meets it at the airport": "Penjemput di bandara",
  "text: Leave this blank if you'll be there yourself. Only your carrier will see it.": "Kosongkan jika Anda sendiri yang mengambil. Hanya pembawa Anda yang bisa melihatnya.",
  "text: Their name": "Namanya",
  "text: Their phone": "Nomor teleponnya",
  "text: Edit parcel": "Ubah titipan",
  "text: Needs a carrier": "Perlu pembawa",
  "text: Withdraw": "Tarik",
  "text: Withdraw this parcel?": "Tarik titipan ini?",
  "text: Withdraw it": "Ya, tarik",
  "text: Enable": "Aktifkan",
  "text: Disable": "Nonaktifkan",
  "text: Withdraw the invitation": "Tarik undangan",
  "text: Invite someone": "Undang jemaah",
  "text: Their email": "Emailnya",
  "text: Their role": "Perannya",
  "text: An admin can demote or disable any other admin, including you.": "Admin dapat menurunkan atau menonaktifkan admin lain, termasuk Anda.",
  "text: Invite": "Undang",
  "text: Only let in people who are traveling with you. They'll see everyone's flights.": "Izinkan hanya orang yang ikut rombongan Anda. Mereka akan melihat penerbangan semua jemaah.",
  "text: invited": "diundang",
  "text: disabled": "nonaktif",
  "text: Let in": "Izinkan",
  "text: waiting": "menunggu",
  "text: pilgrim": "jemaah",
  "text: leader": "ketua",
  "text: admin": "admin",
  "text: Forgot your password?": "Lupa kata sandi?",
  "text: Email": "Email",
  "text: Send a link": "Kirim tautan",
  "text: If that address has an account, a link is on its way. We send at most one every ten minutes. If your invitation has expired, ask to be invited again.": "Jika alamat itu punya akun, tautannya sedang dikirim. Kami mengirim paling banyak satu setiap sepuluh menit. Jika undangan Anda kedaluwarsa, mintalah diundang lagi.",
  "text: Back": "Kembali",
  "text: Choose a password": "Pilih kata sandi",
  "text: Your password has been set.": "Kata sandi Anda sudah dibuat.",
  "text: Sign in with it": "Masuk dengan kata sandi itu",
  "text: Password": "Kata sandi",
  "text: Set password": "Simpan kata sandi",
  "text: Get a new link": "Minta tautan baru",
  "text: Welcome": "Selamat datang",
  "text: Sign in": "Masuk",
  "text: Create an account": "Buat akun",
  "text: Your session has ended.": "Sesi Anda sudah berakhir.",
  "text: Continue as a visitor": "Lanjutkan sebagai tamu",
  "text: Your account may have been created. If you can't sign in, try again.": "Akun Anda mungkin sudah dibuat. Jika tidak bisa masuk, coba lagi.",
  "text: Spare kilos going home": "Sisa bagasi untuk oleh-oleh",
  "text: Some of us have light bags, and some have gifts for the whole village.": "Ada yang kopernya ringan, ada yang membawa oleh-oleh untuk sekampung.",
  "text: Enter your bag's weight and your flights home.": "Masukkan berat koper dan penerbangan pulang Anda.",
  "text: Post what doesn't fit, and see who has room.": "Titipkan yang tidak muat, dan lihat siapa yang punya sisa.",
  "text: Meet, open the parcel together, and it's on its way.": "Bertemu, buka titipan bersama, lalu titipan siap dibawa.",
  "text: We've emailed you a code.": "Kami sudah mengirim kode ke email Anda.",
  "text: Code": "Kode",
  "text: Join": "Daftar",
  "text: My bag and flights": "Koper dan penerbangan saya",
  "text: Weigh it as you'll check it in, without any parcels that you post or accept here. If you're unsure, round up.": "Timbang seperti saat check-in, tanpa titipan yang Anda buat atau setujui di sini. Jika ragu, bulatkan ke atas.",
  "text: My bag weighs": "Berat koper saya",
  "text: Offer my spare kilos to the group": "Tawarkan sisa bagasi saya kepada rombongan",
  "text: Leaving from": "Berangkat dari",
  "text: Date": "Tanggal",
  "text: Saudi time": "Waktu Saudi",
  "text: Add a connecting flight": "Tambah penerbangan lanjutan",
  "text: Save my trip": "Simpan perjalanan",
  "text: Flight number": "Nomor penerbangan",
  "text: Lands at": "Tiba di",
  "text: Lands on": "Tanggal tiba",
  "text: Baggage limit": "Batas bagasi",
  "text: This is your last flight, so you collect your bag here.": "Ini penerbangan terakhir Anda, jadi koper Anda ambil di sini.",
  "text: I collect my bag here, and can meet someone before my next flight": "Saya mengambil koper di sini, dan bisa menemui penjemput sebelum penerbangan berikutnya",
  "text: Flying with the others?": "Terbang bersama yang lain?",
  "text: Start from their flights, and then check each limit against your own ticket.": "Salin penerbangan mereka, lalu cocokkan setiap batas bagasi dengan tiket Anda.",
  "text: No matches": "Tidak ada yang cocok",
  "text: Suggestions": "Saran",
  "text: OK": "OK",
  "text: Notifications": "Pemberitahuan",
  "text: This browser is too old for this page, so parts of it may not work.": "Peramban ini terlalu lama, jadi sebagian halaman mungkin tidak berfungsi.",
  "text: A flight can't land before it takes off.": "Penerbangan tidak bisa tiba sebelum berangkat.",
  "text: Flight {position}, {flight}, lands more than {days} days after your departure. Check its date and year.": "Penerbangan {position}, {flight}, tiba lebih dari {days} hari setelah keberangkatan Anda. Periksa tanggal dan tahunnya.",
  "text: A flight can't land where it takes off.": "Penerbangan tidak bisa tiba di bandara asalnya.",
  "text: A password has to be 1 to 4,096 bytes.": "Kata sandi harus 1 sampai 4.096 bita.",
  "text: A service that this site needs isn't available. Please try again.": "Layanan yang diperlukan situs ini sedang tidak tersedia. Silakan coba lagi.",
  "text: Choose an airport outside Saudi Arabia.": "Pilih bandara di luar Arab Saudi.",
  "text: Enter your bag and your flights.": "Isi koper dan penerbangan Anda.",
  "text: List each item on a line of its own.": "Tulis setiap barang di barisnya sendiri.",
  "text: Nobody is carrying this parcel now.": "Titipan ini sedang tidak dibawa siapa pun.",
  "text: Only the group's leaders can see this.": "Hanya ketua rombongan yang bisa melihat ini.",
  "text: Only the parcel's carrier can mark it as handed over.": "Hanya pembawa titipan yang bisa menandainya sudah diserahkan.",
  "text: Only the parcel's sender can do that.": "Hanya penitip yang bisa melakukannya.",
  "text: Open the parcel in person, and tick every item, before you accept it.": "Buka sendiri titipannya, dan centang setiap barang, sebelum menyetujuinya.",
  "text: Sign in again first.": "Masuk lagi terlebih dahulu.",
  "text: That account has been disabled.": "Akun itu sudah dinonaktifkan.",
  "text: That account needs a code to sign in, and this page can't take one.": "Akun itu memerlukan kode untuk masuk, dan halaman ini tidak bisa menerimanya.",
  "text: That code is wrong or has expired.": "Kode itu salah atau kedaluwarsa.",
  "text: That departure has already passed.": "Waktu keberangkatan itu sudah lewat.",
  "text: That didn't go through, because this has changed since you saw it. Please check it and try again.": "Tidak berhasil, karena ini berubah sejak Anda melihatnya. Periksa, lalu coba lagi.",
  "text: That email address already has an account. If it's yours, sign in.": "Alamat email itu sudah punya akun. Jika itu milik Anda, silakan masuk.",
  "text: That isn't a valid email address.": "Alamat email itu tidak sah.",
  "text: That isn't a valid name or email address.": "Nama atau alamat email itu tidak sah.",
  "text: That isn't your current password.": "Itu bukan kata sandi Anda yang sekarang.",
  "text: That isn't your password.": "Itu bukan kata sandi Anda.",
  "text: That name or email address already has an account.": "Nama atau alamat email itu sudah punya akun.",
  "text: That name or email address already has an account. If it's yours, sign in.": "Nama atau alamat email itu sudah punya akun. Jika itu milik Anda, silakan masuk.",
  "text: That parcel has been withdrawn.": "Titipan itu sudah ditarik.",
  "text: That password is too common.": "Kata sandi itu terlalu umum.",
  "text: The carrier has already left. To cancel the acceptance, ask them or a leader.": "Pembawanya sudah berangkat. Untuk membatalkan persetujuan, mintalah kepadanya atau kepada ketua rombongan.",
  "text: The password can't be the name that you sign in with.": "Kata sandi tidak boleh sama dengan nama untuk masuk.",
  "text: The password is too long. It can be at most {count} bytes.": "Kata sandi terlalu panjang. Paling banyak {count} bita.",
  "text: The password is too long. It can have at most {count} characters.": "Kata sandi terlalu panjang. Paling banyak {count} karakter.",
  "text: The password is too short. It needs at least {count} characters.": "Kata sandi terlalu pendek. Paling sedikit {count} karakter.",
  "text: The sender isn't asking you to carry this parcel.": "Penitip tidak sedang meminta Anda membawa titipan ini.",
  "text: The trip home starts in Saudi Arabia.": "Perjalanan pulang dimulai dari Arab Saudi.",
  "text: There have been too many attempts. Try again later.": "Terlalu banyak percobaan. Coba lagi nanti.",
  "text: They can't take this parcel now. Choose someone else.": "Ia tidak bisa membawa titipan ini sekarang. Pilih orang lain.",
  "text: This link has been used or has expired.": "Tautan ini sudah dipakai atau kedaluwarsa.",
  "text: This parcel already has a carrier.": "Titipan ini sudah punya pembawa.",
  "text: This parcel has a carrier. Take it back first.": "Titipan ini punya pembawa. Ambil kembali dulu.",
  "text: This parcel has already been handed over.": "Titipan ini sudah diserahkan.",
  "text: This parcel is on its way, so it can't be repacked.": "Titipan ini sedang dalam perjalanan, jadi tidak bisa dikemas ulang.",
  "text: This site can't send email yet.": "Situs ini belum bisa mengirim email.",
  "text: This site has no room to save that. Please try again later.": "Situs ini kehabisan ruang penyimpanan. Silakan coba lagi nanti.",
  "text: Those details don't match an account.": "Data itu tidak cocok dengan akun mana pun.",
  "text: To take someone out of the group, disable them.": "Untuk mengeluarkan seseorang dari rombongan, nonaktifkan akunnya.",
  "text: With the parcels that you've accepted, your bag would be {excess} kg over on {flight}. Give a parcel back first.": "Dengan titipan yang Anda setujui, koper Anda akan lebih {excess} kg di {flight}. Kembalikan satu titipan dulu.",
  "text: You aren't allowed to do that.": "Anda tidak diizinkan melakukannya.",
  "text: You aren't sending or carrying this parcel.": "Anda bukan penitip atau pembawa titipan ini.",
  "text: You can't carry your own parcel.": "Anda tidak bisa membawa titipan sendiri.",
  "text: You can mark it as handed over from {date}, once you've landed.": "Anda bisa menandainya sudah diserahkan mulai {date}, setelah Anda mendarat.",
  "text: You don't have enough storage left for that.": "Ruang penyimpanan Anda tidak cukup.",
  "text: You have too many parcels waiting. Place or withdraw one first.": "Terlalu banyak titipan Anda yang menunggu. Carikan pembawa atau tarik salah satu dulu.",
  "text: You need an invitation to join.": "Anda perlu undangan untuk bergabung.",
  "text: You only have room for {room} kg as far as there.": "Sisa bagasi Anda sampai ke sana hanya {room} kg.",
  "text: You sign in with your organization's account, so you can't add another way to sign in.": "Anda masuk dengan akun organisasi, jadi tidak bisa menambah cara masuk lain.",
  "text: You're carrying a parcel to {airport}, so you have to collect your bag there. Give the parcel back first.": "Anda membawa titipan ke {airport}, jadi koper harus Anda ambil di sana. Kembalikan titipan itu dulu.",
  "text: You've already been invited. To choose a password, open the link in your invitation. If that's lost or has expired, ask to be invited again.": "Anda sudah diundang. Untuk memilih kata sandi, buka tautan di undangan Anda. Jika hilang atau kedaluwarsa, mintalah diundang lagi.",
  "text: Your account has been created. Please sign in.": "Akun Anda sudah dibuat. Silakan masuk.",
  "text: Your group leader hasn't let you in yet.": "Ketua rombongan belum mengizinkan Anda masuk.",
  "text: Only the group's leaders can change the plan.": "Hanya ketua rombongan yang bisa mengubah rencana.",
  "text: {name} is no longer in the group.": "{name} tidak lagi dalam rombongan.",
  "text: {name} can't carry their own parcel.": "{name} tidak bisa membawa titipannya sendiri.",
  "text: {name} hasn't entered a trip.": "{name} belum mengisi perjalanannya.",
  "text: {name} has already set off.": "{name} sudah berangkat.",
  "text: {name} isn't offering their spare kilos.": "{name} tidak menawarkan sisa bagasinya.",
  "text: {name} doesn't collect their bag at this parcel's airport.": "{name} tidak mengambil koper di bandara tujuan titipan ini.",
  "text: {name} has said no to this parcel.": "{name} sudah menolak titipan ini.",
  "text: {name} has {left} kg left as far as there, after accepted and planned parcels.": "Sisa bagasi {name} sampai ke sana tinggal {left} kg, setelah titipan yang disetujui dan direncanakan.",
  "text: Planned carrier": "Rencana pembawa",
  "text: Room is planned for other parcels": "Sisa bagasi direncanakan untuk titipan lain",
  "text: Clear the whole plan?": "Hapus seluruh rencana?",
  "text: No parcel will have a planned carrier. Requests and acceptances stay.": "Tidak ada lagi titipan yang punya rencana pembawa. Permintaan dan persetujuan tetap berlaku.",
  "text: Yes, clear it": "Ya, hapus",
  "text: The plan": "Rencana",
  "text: Plan the parcels": "Rencanakan titipan",
  "text: Clear the plan": "Hapus rencana",
  "text: The plan is advice, so senders still ask and carriers still inspect. Open a parcel to change its planned carrier.": "Rencana ini hanya saran, jadi penitip tetap meminta dan pembawa tetap memeriksa. Buka titipan untuk mengganti rencana pembawanya.",
  "text: With a planned carrier": "Sudah direncanakan",
  "text: Without a planned carrier": "Belum direncanakan",
  "text: Plan it": "Rencanakan",
  "text: Take out of the plan": "Keluarkan dari rencana",
  "text: A leader has planned this parcel for you.": "Ketua rombongan merencanakan titipan ini untuk Anda.",
  "text: Planned for me": "Direncanakan untuk saya",
  "text: A leader suggests these. You can inspect and accept each once its sender asks you.": "Ini saran ketua rombongan. Anda bisa memeriksa dan menyetujuinya setelah penitipnya meminta.",
  "text: Leave at least 0.1 kg in this parcel.": "Sisakan paling sedikit 0,1 kg di titipan ini.",
  "text: Leave at least one item in this parcel.": "Sisakan paling sedikit satu barang di titipan ini.",
  "text: Move at least 0.1 kg into the new parcel.": "Pindahkan paling sedikit 0,1 kg ke titipan baru.",
  "text: Move at least one item into the new parcel.": "Pindahkan paling sedikit satu barang ke titipan baru.",
  "text: Say how many of each item to move.": "Sebutkan jumlah setiap barang yang dipindahkan.",
  "text: This parcel only has {quantity} × {name}.": "Titipan ini hanya berisi {quantity} × {name}.",
  "text: You'd have over {count} parcels waiting. Place or withdraw some first.": "Titipan Anda yang menunggu akan lebih dari {count}. Carikan pembawa atau tarik sebagian dulu.",
  "text: This parcel has changed since you opened the form. Cancel, and open it again.": "Titipan ini berubah sejak Anda membuka formulir. Tekan Batal, lalu buka lagi.",
  "site/src/split_screen.Say.out_of: of {count} × {name}": "dari {count} × {name}",
  "site/src/split_screen.Say.weighs: The whole parcel weighs {weight}.": "Berat seluruh titipan {weight}.",
  "site/src/split_screen.Say.accepted: {name} has accepted this parcel. Splitting it cancels that, and they will have to inspect it again.": "{name} sudah setuju membawa titipan ini. Membaginya membatalkan persetujuan itu, dan titipan harus diperiksa lagi.",
  "text: Enter 0 or more.": "Masukkan angka 0 atau lebih.",
  "text: Split this parcel": "Bagi titipan ini",
  "text: How many go into the new parcel?": "Berapa yang dipindahkan ke titipan baru?",
  "text: This parcel": "Titipan ini",
  "text: The new parcel": "Titipan baru",
  "text: Both parts will be shown here, once each has at least one item and 0.1 kg.": "Kedua bagian akan tampil di sini setelah masing-masing berisi paling sedikit satu barang dan 0,1 kg.",
  "text: Split it in two": "Bagi menjadi dua",
  "text: It's been split. This is the new parcel.": "Sudah dibagi. Ini titipan yang baru."
}
