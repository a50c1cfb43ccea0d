{
  "deps/extra/data_table/data_table.Say.table_search: Search": "Suchen",
  "deps/extra/data_table/data_table.Say.table_filter: Filter by {column}": "Nach {column} filtern",
  "deps/extra/data_table/data_table.Say.table_filter_in_use: Filter by {column} ({count, number})": "Nach {column} filtern ({count, number})",
  "deps/extra/data_table/data_table.Say.table_yes: Yes": "Ja",
  "deps/extra/data_table/data_table.Say.table_no: No": "Nein",
  "deps/extra/data_table/data_table.Say.table_number: {n, number}": "{n, number}",
  "deps/extra/data_table/data_table.Say.table_reset: Reset": "Zurücksetzen",
  "deps/extra/data_table/data_table.Say.table_columns: Columns": "Spalten",
  "deps/extra/data_table/data_table.Say.table_resize: Resize {column}": "Breite von {column} ändern",
  "deps/extra/data_table/data_table.Say.table_sort: Sort by": "Sortieren nach",
  "deps/extra/data_table/data_table.Say.table_unsorted: Default order": "Übliche Reihenfolge",
  "deps/extra/data_table/data_table.Say.table_ascending: {column}, ascending": "{column}, aufsteigend",
  "deps/extra/data_table/data_table.Say.table_descending: {column}, descending": "{column}, absteigend",
  "deps/extra/data_table/data_table.Say.table_sort_rank: {column}, sort {rank, number}": "{column}, Sortierung {rank, number}",
  "deps/extra/data_table/data_table.Say.table_blank: (blank)": "(leer)",
  "deps/extra/data_table/data_table.Say.table_loading: Loading…": "Wird geladen …",
  "deps/extra/data_table/data_table.Say.table_no_rows: Nothing here yet": "Noch keine Einträge",
  "deps/extra/data_table/data_table.Say.table_no_matches: No results": "Keine Treffer",
  "deps/extra/data_table/data_table.Say.table_no_matches_hint: Try other words, or fewer filters.": "Versuchen Sie andere Wörter oder weniger Filter.",
  "deps/extra/data_table/data_table.Say.table_clear_filters: Clear filters": "Filter löschen",
  "deps/extra/data_table/data_table.Say.table_select_row: Select {row}": "{row} auswählen",
  "deps/extra/data_table/data_table.Say.table_select_page: Select all rows shown": "Alle angezeigten Zeilen auswählen",
  "deps/extra/data_table/data_table.Say.table_select_all: Select all {total, number}": "Alle {total, number} auswählen",
  "deps/extra/data_table/data_table.Say.table_selected: {count, number} of {total, number} selected": "{count, number} von {total, number} ausgewählt",
  "deps/extra/data_table/data_table.Say.table_clear_selection: Clear selection": "Auswahl aufheben",
  "deps/extra/data_table/data_table.Say.table_showing: {first, number}–{last, number} of {total, number}": "{first, number}–{last, number} von {total, number}",
  "deps/extra/data_table/data_table.Say.table_page_size: Rows per page": "Zeilen pro Seite",
  "site/src/words.Say.title: Valve Shim Swap Sheet": "Ventilspiel-Tauschplan",
  "site/src/words.Say.intake: Intake": "Einlass",
  "site/src/words.Say.exhaust: Exhaust": "Auslass",
  "site/src/words.Say.measure: Measure": "Messen",
  "site/src/words.Say.measure_hint: Type each gap and the shim it was measured with, in millimeters. The Enter key moves on to the next valve.": "Ventilspiel und eingebauten Shim (Einstellplättchen) in Millimetern eintragen. Die Eingabetaste springt zum nächsten Ventil.",
  "site/src/words.Say.cylinder: Cylinder {number}": "Zylinder {number}",
  "site/src/words.Say.front: Front": "Vorn",
  "site/src/words.Say.gap: Gap": "Spiel",
  "site/src/words.Say.shim: Shim": "Shim",
  "site/src/words.Say.worn: worn": "verschlissen",
  "site/src/words.Say.empty: empty": "leer",
  "site/src/words.Say.leave_alone: leave alone": "belassen",
  "site/src/words.Say.stand_in: stand-in": "Platzhalter",
  "site/src/words.Say.gap_of: Gap of {valve}": "Spiel an {valve}",
  "site/src/words.Say.shim_of: Shim of {valve}": "Shim in {valve}",
  "site/src/words.Say.worn_of: Shim of {valve} is worn": "Shim in {valve} ist verschlissen",
  "site/src/words.Say.empty_of: {valve} is empty": "{valve} ist leer",
  "site/src/words.Say.leave_alone_of: {valve}: leave alone": "{valve} belassen",
  "site/src/words.Say.remove_stand_in: Remove the stand-in of {valve}": "Platzhalter aus {valve} nehmen",
  "site/src/words.Say.before_stand_in: Gap and shim are from before the stand-in. To change them, remove it, and type a gap with the shim that it was measured with.": "Spiel und Shim stammen von vor dem Platzhalter. Zum Ändern nehmen Sie ihn heraus und tragen ein Spiel mit dem Shim ein, mit dem es gemessen wurde.",
  "site/src/words.Say.gap_example: Write it like 0.15": "Format: 0,15",
  "site/src/words.Say.shim_example: Write it like 2.55": "Format: 2,55",
  "site/src/words.Say.unreadable: Can’t read it": "Ungültig",
  "site/src/words.Say.no_range: No range yet": "Soll fehlt",
  "site/src/words.Say.closed: No gap": "Kein Spiel",
  "site/src/words.Say.too_tight: Too tight": "Zu eng",
  "site/src/words.Say.in_range: In range": "Im Soll",
  "site/src/words.Say.too_loose: Too loose": "Zu weit",
  "site/src/words.Say.needs_gap: Gap missing": "Spiel fehlt",
  "site/src/words.Say.needs_shim: Shim missing": "Shim fehlt",
  "site/src/words.Say.stays: stays": "bleibt",
  "site/src/words.Say.left_alone: left alone": "wird belassen",
  "site/src/words.Say.no_size: No size": "Keine Stärke",
  "site/src/words.Say.from_valve: from {valve}": "aus {valve}",
  "site/src/words.Say.from_spares: from spares": "aus dem Vorrat",
  "site/src/words.Say.from_shop: to buy": "kaufen",
  "site/src/words.Say.engine: Engine": "Motor",
  "site/src/words.Say.engine_hint: Take the ranges from the workshop manual.": "Das Sollspiel steht im Werkstatthandbuch.",
  "site/src/words.Say.engine_name: Name": "Bezeichnung",
  "site/src/words.Say.cylinders: Cylinders": "Zylinder",
  "site/src/words.Say.two_banks: Two banks": "Zwei Bänke",
  "site/src/words.Say.turns_camshaft: Camshaft is turned between valves": "Nockenwelle wird zwischen den Ventilen gedreht",
  "site/src/words.Say.valves_of: {side} valves": "{side}ventile",
  "site/src/words.Say.range_of: {side} gap, mm": "Sollspiel {side}, mm",
  "site/src/words.Say.least_gap: {side}: smallest gap": "{side}: kleinstes Spiel",
  "site/src/words.Say.most_gap: {side}: largest gap": "{side}: größtes Spiel",
  "site/src/words.Say.range_missing: Enter both ends, such as 0.15 and 0.20.": "Beide Grenzen eintragen, etwa 0,15 und 0,20.",
  "site/src/words.Say.range_backward: Put the smaller gap first.": "Das kleinere Spiel kommt zuerst.",
  "site/src/words.Say.per_cylinder: {count} per cylinder": "{count} je Zylinder",
  "site/src/words.Say.spares: Spares": "Vorrat",
  "site/src/words.Say.spares_hint: The shims in your drawer.": "Die Shims in Ihrer Schublade.",
  "site/src/words.Say.spares_entry: Thicknesses to add": "Weitere Stärken",
  "site/src/words.Say.spares_example: 2.55 2.60 3x2.70": "2,55 2,60 3x2,70",
  "site/src/words.Say.add: Add": "Hinzufügen",
  "site/src/words.Say.unreadable_spare: “{word}” isn’t a thickness in millimeters, so nothing was added.": "„{word}“ ist keine Stärke in Millimetern. Es wurde nichts hinzugefügt.",
  "site/src/words.Say.spare_without_decimals: “{word}” has no decimals and could be a count, so nothing was added.": "„{word}“ hat keine Nachkommastelle und könnte eine Anzahl sein. Es wurde nichts hinzugefügt.",
  "site/src/words.Say.count_without_spare: “{word}” is a count with no thickness after it, so nothing was added.": "„{word}“ ist eine Anzahl, auf die keine Stärke folgt. Es wurde nichts hinzugefügt.",
  "site/src/words.Say.how_to_list: Write a count like 3x2.55, and a thickness like 3.00.": "Schreiben Sie eine Anzahl wie 3x2,55 und eine Stärke wie 3,00.",
  "site/src/words.Say.no_spares: No spares yet. The plan uses only the shims in the engine.": "Noch kein Vorrat. Der Plan tauscht nur die Shims im Motor.",
  "site/src/words.Say.borrowed: borrowed": "geliehen",
  "site/src/words.Say.spare_is_worn: Spare {number}, {thickness}, is worn": "Vorrat {number}, {thickness}, ist verschlissen",
  "site/src/words.Say.remove_spare: Remove spare {number}, {thickness}": "Vorrat {number}, {thickness}, entfernen",
  "site/src/words.Say.supplier: For sale": "Lieferbar",
  "site/src/words.Say.supplier_hint: Click a size to strike it out if you can’t get it.": "Ein Klick streicht eine Stärke, die nicht zu bekommen ist.",
  "site/src/words.Say.thinnest: Thinnest": "Dünnster",
  "site/src/words.Say.thickest: Thickest": "Dickster",
  "site/src/words.Say.size_step: In steps of": "Abstufung",
  "site/src/words.Say.no_series: These don’t make a series of 1 to {most} sizes, so the plan buys nothing.": "Das ergibt keine Reihe von 1 bis {most} Stärken. Der Plan kauft deshalb nichts.",
  "site/src/words.Say.sold_out: {thickness} is sold out": "{thickness} ist vergriffen",
  "site/src/words.Say.plan: Plan": "Plan",
  "site/src/words.Say.plan_hint: The fewest purchases, then the fewest empty valves, and then the fewest moves.": "Möglichst wenig kaufen, dann möglichst wenige Stößel leer lassen, dann möglichst wenig wechseln.",
  "site/src/words.Say.faulty: {count} to fix": "{count} zu richten",
  "site/src/words.Say.purchases: {count} to buy": "{count} zu kaufen",
  "site/src/words.Say.moves: {count, plural, one {# move} other {# moves}}": "{count, plural, one {# Wechsel} other {# Wechsel}}",
  "site/src/words.Say.unsolved: {count} with no size": "{count} ohne Stärke",
  "site/src/words.Say.left_out_count: {count} not planned": "{count} nicht geplant",
  "site/src/words.Say.nothing_measured: The plan appears here once a valve has its range, its gap and its shim.": "Der Plan erscheint hier, sobald für ein Ventil Sollspiel, Spiel und Shim eingetragen sind.",
  "site/src/words.Say.all_in_range: Every valve is in range. There’s nothing to swap.": "Alle Ventile sind im Soll. Es gibt nichts zu tauschen.",
  "site/src/words.Say.shortage: No size for {valve}, which needs {span} mm.": "Keine Stärke für {valve}: Nötig sind {span} mm.",
  "site/src/words.Say.none_fits: Nothing on hand or for sale fits. If you find a shim that does, add it to the spares.": "Nichts Vorhandenes oder Lieferbares passt. Wenn Sie einen passenden Shim finden, tragen Sie ihn im Vorrat ein.",
  "site/src/words.Say.contested: Every shim on hand that fits is needed elsewhere, and none is for sale.": "Jeder passende Shim wird anderswo gebraucht, und lieferbar ist keiner.",
  "site/src/words.Say.held_back: A shim fits but stays where it is, since its own valve has no size either.": "Ein Shim passt, bleibt aber, wo er ist, weil es auch für sein Ventil keine Stärke gibt.",
  "site/src/words.Say.held_alone: A shim fits but stays in a valve that’s left alone.": "Ein Shim passt, bleibt aber in einem Ventil, das belassen wird.",
  "site/src/words.Say.left_empty: The valve is left without a shim.": "Das Ventil bleibt ohne Shim.",
  "site/src/words.Say.stays_empty: The valve is empty. Don’t turn the camshaft until it has a shim.": "Der Stößel ist leer. Die Nockenwelle erst drehen, wenn er einen Shim hat.",
  "site/src/words.Say.left_wrong: The valve keeps its old shim, and is still out of range.": "Das Ventil behält seinen alten Shim und bleibt außerhalb des Solls.",
  "site/src/words.Say.left_stand_in: The valve is left with a stand-in. Don’t run the engine.": "Im Ventil bleibt ein Platzhalter. Den Motor nicht laufen lassen.",
  "site/src/words.Say.needs_stand_in: {valve} needs a stand-in of {span} mm.": "{valve} braucht einen Platzhalter von {span} mm.",
  "site/src/words.Say.none_free: None is free in time, so don’t turn the camshaft while the valve is empty. If you find one, add it to the spares.": "Keiner ist rechtzeitig frei. Die Nockenwelle nicht drehen, solange der Stößel leer ist. Wenn Sie einen finden, tragen Sie ihn im Vorrat ein.",
  "site/src/words.Say.empty_and_unplanned: Empty and not planned: {valves}.": "Leer und nicht geplant: {valves}.",
  "site/src/words.Say.fill_before_turning: Don’t turn the camshaft until {count, plural, one {it} other {each}} has a shim.": "Die Nockenwelle erst drehen, wenn {count, plural, one {der} other {jeder}} Stößel einen Shim hat.",
  "site/src/words.Say.alone_out_of_range: Left alone, though out of range: {valves}.": "Belassen, obwohl außerhalb des Solls: {valves}.",
  "site/src/words.Say.left_out: Not planned, because an entry is missing or can’t be read: {valves}.": "Nicht geplant, weil ein Eintrag fehlt oder ungültig ist: {valves}.",
  "site/src/words.Say.closed_warning: No gap at {valves}. A valve that’s held open may need a thinner shim than this plan says, so try a thin one and measure again before you buy.": "Kein Spiel an {valves}. Ein Ventil, das offen gehalten wird, braucht womöglich einen dünneren Shim als geplant. Legen Sie vor dem Kauf einen dünnen ein und messen Sie neu.",
  "site/src/words.Say.unknown_shims: Type the shims of {valves} too, and the plan can shuffle them. That may save buying one.": "Tragen Sie auch die Shims von {valves} ein, dann kann der Plan sie mittauschen. Das spart vielleicht einen Kauf.",
  "site/src/words.Say.shopping_list: Shopping list": "Einkaufsliste",
  "site/src/words.Say.nothing_to_buy: Nothing to buy.": "Nichts zu kaufen.",
  "site/src/words.Say.quantity: Qty": "Anz.",
  "site/src/words.Say.size: Size, mm": "Stärke, mm",
  "site/src/words.Say.for_valves: For": "Für",
  "site/src/words.Say.fits: Fits": "Passend",
  "site/src/words.Say.copy_list: Copy": "Kopieren",
  "site/src/words.Say.copied: The shopping list is copied.": "Die Einkaufsliste ist kopiert.",
  "site/src/words.Say.not_copied: This browser wouldn’t copy it.": "Dieser Browser lässt das Kopieren nicht zu.",
  "site/src/words.Say.swap_order: Swap order": "Tauschfolge",
  "site/src/words.Say.progress: {done} of {steps} done": "{done} von {steps} erledigt",
  "site/src/words.Say.nothing_to_swap: Nothing to swap.": "Nichts zu tauschen.",
  "site/src/words.Say.run_from_spares: Starting with a spare": "Mit einem Shim aus dem Vorrat",
  "site/src/words.Say.run_ring: Trading in a ring. Don’t turn the camshaft while a valve is empty.": "Ringtausch. Die Nockenwelle nicht drehen, solange ein Stößel leer ist.",
  "site/src/words.Say.run_from_shop: Once the new shims have come": "Sobald die neuen Shims da sind",
  "site/src/words.Say.run_leaves_empty: Leaving a valve empty. Don’t turn the camshaft until it has a shim.": "Ein Stößel bleibt leer. Die Nockenwelle erst drehen, wenn er einen Shim hat.",
  "site/src/words.Say.run_lends_to_empty: A stand-in for a valve that’s empty": "Ein Platzhalter für einen leeren Stößel",
  "site/src/words.Say.run_lends_to_ring: Trading in a ring, with a stand-in": "Ringtausch mit einem Platzhalter",
  "site/src/words.Say.run_lends_to_worn: Leaving a stand-in. Don’t run the engine until the valve has its size.": "Ein Platzhalter bleibt drin. Den Motor erst mit der richtigen Stärke laufen lassen.",
  "site/src/words.Say.step_done: Step {number} is done": "Schritt {number} ist erledigt",
  "site/src/words.Say.take_out: Out": "Raus",
  "site/src/words.Say.put_in: In": "Rein",
  "site/src/words.Say.to_valve: for {valve}": "für {valve}",
  "site/src/words.Say.to_spares: to spares": "in den Vorrat",
  "site/src/words.Say.to_scrap: worn, discard": "zum Schrott",
  "site/src/words.Say.newly_bought: new": "neu",
  "site/src/words.Say.leave_empty: Leave it empty": "Leer lassen",
  "site/src/words.Say.already_empty: Already empty": "Schon leer",
  "site/src/words.Say.stale_ticks: The plan has changed since you ticked off {valves}. If that work is done, undo the change and press “Record the work” first, so that the plan knows where the shims are now.": "Der Plan hat sich geändert, seit Sie {valves} abgehakt haben. Ist diese Arbeit getan, machen Sie die Änderung rückgängig und klicken Sie zuerst auf „Arbeit übernehmen“, damit der Plan weiß, wo die Shims jetzt sind.",
  "site/src/words.Say.forget_ticks: Forget those ticks": "Diese Haken verwerfen",
  "site/src/words.Say.swap_map: Where the shims end up": "Wohin die Shims kommen",
  "site/src/words.Say.key_valve: from another valve": "aus anderem Ventil",
  "site/src/words.Say.key_none: no size": "keine Stärke",
  "site/src/words.Say.measure_again: Measure again": "Nachmessen",
  "site/src/words.Say.measure_again_hint: Once every valve has a shim, turn the engine over by hand to seat them.": "Wenn jedes Ventil einen Shim hat, den Motor von Hand durchdrehen, damit sie sich setzen.",
  "site/src/words.Say.valve: Valve": "Ventil",
  "site/src/words.Say.range: Range": "Sollspiel",
  "site/src/words.Say.old_gap: Old gap": "Spiel alt",
  "site/src/words.Say.old_shim: Old shim": "Shim alt",
  "site/src/words.Say.new_shim: New shim": "Shim neu",
  "site/src/words.Say.expected_gap: Expected gap": "Spiel erwartet",
  "site/src/words.Say.measured_gap: Measured": "Gemessen",
  "site/src/words.Say.verdict: Result": "Befund",
  "site/src/words.Say.gap_afterward: Gap of {valve} afterward": "Spiel an {valve} danach",
  "site/src/words.Say.stale_gaps: The grid or the plan has changed since you measured {valves} again, so the table no longer shows what you found. To keep it, undo the change and press “Record the work” first.": "Die Messwerte oder der Plan haben sich geändert, seit Sie {valves} nachgemessen haben. Die Tabelle zeigt diese Werte deshalb nicht mehr. Um sie zu behalten, machen Sie die Änderung rückgängig und klicken Sie zuerst auf „Arbeit übernehmen“.",
  "site/src/words.Say.forget_gaps: Forget those gaps": "Diese Werte verwerfen",
  "site/src/words.Say.tick_all: Tick all": "Alle abhaken",
  "site/src/words.Say.record_work: Record the work": "Arbeit übernehmen",
  "site/src/words.Say.record_hint: This takes the ticked steps and the new gaps into the grid and the spares, for another round or the next service.": "Überträgt die abgehakten Schritte und das neue Spiel in Messwerte und Vorrat, für eine zweite Runde oder die nächste Wartung.",
  "site/src/words.Say.recorded: The grid now shows the engine as it is.": "Die Messwerte zeigen jetzt den aktuellen Stand.",
  "site/src/words.Say.obstacle_stale: Some ticks are from an earlier plan. See the note in the swap order.": "Einige Haken stammen von einem früheren Plan. Siehe den Hinweis in der Tauschfolge.",
  "site/src/words.Say.obstacle_stale_gaps: Some new gaps were measured under an earlier plan. See the note below the table.": "Einige Werte wurden nach einem früheren Plan nachgemessen. Siehe den Hinweis unter der Tabelle.",
  "site/src/words.Say.obstacle_order: Step {step} is ticked, but a step that it needs isn’t.": "Schritt {step} ist abgehakt, aber ein dafür nötiger Schritt nicht.",
  "site/src/words.Say.obstacle_empty: {valves} would be empty, and a gap can’t be measured again without a shim.": "In {valves} wäre kein Shim, und ohne ihn lässt sich das Spiel nicht neu messen.",
  "site/src/words.Say.obstacle_not_ticked: Step {step} isn’t ticked, but its valve has been measured again.": "Schritt {step} ist nicht abgehakt, sein Ventil aber schon nachgemessen.",
  "site/src/words.Say.undo: Undo": "Rückgängig",
  "site/src/words.Say.redo: Redo": "Wiederholen",
  "site/src/words.Say.sheet_menu: Sheet": "Blatt",
  "site/src/words.Say.new_sheet: Start a new sheet": "Neues Blatt beginnen",
  "site/src/words.Say.clear_gaps: Clear the gaps, keep the shims": "Spiel löschen, Shims behalten",
  "site/src/words.Say.recorded_first: The ticked steps were recorded first, so the grid has their shims.": "Die abgehakten Schritte wurden zuerst übernommen. Ihre Shims stehen jetzt bei den Messwerten.",
  "site/src/words.Say.not_cleared: No gaps were cleared.": "Das Spiel wurde nicht gelöscht.",
  "site/src/words.Say.show_example: Show the example": "Beispiel zeigen",
  "site/src/words.Say.save_file: Save as a file": "Als Datei speichern",
  "site/src/words.Say.open_file: Open a file": "Datei öffnen",
  "site/src/words.Say.replace_question: Replace this sheet?": "Dieses Blatt ersetzen?",
  "site/src/words.Say.replace_detail: Undo can bring it back, but not after {changes} changes, once another tab changes the sheet, or once you leave the page. To keep it for good, save it as a file first.": "Das lässt sich rückgängig machen, aber nicht mehr nach {changes} Änderungen, sobald ein anderer Tab das Blatt ändert oder sobald Sie die Seite verlassen. Um es dauerhaft zu behalten, speichern Sie es vorher als Datei.",
  "site/src/words.Say.replace: Replace": "Ersetzen",
  "site/src/words.Say.cancel: Cancel": "Abbrechen",
  "site/src/words.Say.not_a_sheet: That file isn’t a saved shim sheet, so nothing was changed.": "Diese Datei ist kein gespeicherter Tauschplan. Es wurde nichts geändert.",
  "site/src/words.Say.file_name: valve-shims": "ventilspiel",
  "site/src/words.Say.welcome: Measure your valve gaps, and get the plan that buys the fewest shims.": "Ventilspiel messen, Shims tauschen, möglichst wenig kaufen.",
  "site/src/words.Say.welcome_detail: This engine is an example. Change any number to try it.": "Dieser Motor ist ein Beispiel. Ändern Sie zum Ausprobieren eine Zahl.",
  "site/src/words.Say.start_own: Start with my engine": "Mit meinem Motor beginnen",
  "site/src/words.Say.unreadable_save: The sheet that this browser had saved can’t be read, so the example is shown.": "Das in diesem Browser gespeicherte Blatt ist nicht lesbar. Deshalb sehen Sie das Beispiel.",
  "site/src/words.Say.print: Print": "Drucken",
  "site/src/words.Say.date: Date": "Datum",
  "site/src/words.Say.odometer: Odometer": "km-Stand",
  "site/src/words.Say.in_millimeters: All lengths in mm": "Alle Maße in mm",
  "document: Valve Shim Swap Sheet": "Ventilspiel-Tauschplan",
  "text: This page changed before you could answer “{text}”": "Die Seite hat sich geändert, bevor Sie auf „{text}“ antworten konnten",
  "text: Your changes couldn't be saved on this device.": "Ihre Änderungen konnten auf diesem Gerät nicht gespeichert werden.",
  "text: Dismiss": "Schließen",
  "text: This isn't valid.": "Das ist ungültig.",
  "text: That could be two numbers. Write {whole} or {decimal}.": "Das lässt sich auf zwei Arten lesen. Schreiben Sie {whole} oder {decimal}.",
  "text: This page has changed, and your text may not have been saved. You had typed: “{text}”": "Die Seite hat sich geändert, und Ihr Text wurde vielleicht nicht gespeichert. Sie hatten eingegeben: „{text}“",
  "text: Something went wrong.": "Etwas ist schiefgegangen.",
  "text: Cancel": "Abbrechen",
  "text: OK": "OK",
  "text: Notifications": "Meldungen",
  "text: This page did not load fully.": "Die Seite wurde nicht vollständig geladen.",
  "text: This browser is too old for this page, so parts of it may not work.": "Dieser Browser ist zu alt für diese Seite. Manches funktioniert vielleicht nicht.",
  "text: Reload": "Neu laden",
  "text: (what you haven't saved will be lost)": "(nicht Gespeichertes geht verloren)"
}
