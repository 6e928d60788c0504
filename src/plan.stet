// Works out all that a batch asks for: fits its tests, makes each pipe's table, lays out the parts
// from those tables' rows, and finds a pipe for each curve.
import ./agreement { Disagreement }
import ./batch { Batch }
import ./fit { explains_all, fitting_metals, is_borne_out }
import ./layout { Layout }
import ./metals { Family, members_of }
import ./pipe_table { PipeTable, is_on_target, is_table_of }
import ./sizing { Sizing }
import ./stretch_limit { Advice, overstretches }
import ./units

// `advice` is for the pipes that are refused. `layouts` has one for each of the batch's parts, and
// `sizings` one for each of its curves.
pub data Plan {
  fitting: Size,
  tables: List<PipeTable>,
  advice: Advice,
  layouts: List<Layout>,
  sizings: List<Sizing>,
}

pub fn Plan.has_rows(self) -> Bool {
  @tables.any(table => table.outcome is :allowed(found) and not found.rows.is_empty())
}

// Fails with a Disagreement if no metal in the catalogue explains all the tests.
pub fn make(sheet: Batch, catalogue: [Family]) -> Plan {
  claim succeeds == any metal in members_of(catalogue) { explains_all(metal, sheet) }
  claim if fails Disagreement(found) { is_borne_out(found, sheet, catalogue) }
  claim if succeeds { result.fitting == fitting_metals(sheet, catalogue).size }
  claim if succeeds { result.tables.map(table => table.pipe) == sheet.pipes }
  claim if succeeds {
    every table in result.tables {
      (table.outcome is :refused) == overstretches(sheet.thickness, sheet.limit, table.pipe)
    }
  }

  // Each table is made from all the metals that explain every test, and from no others.
  claim if succeeds {
    every table in result.tables {
      stretch = units.surface_stretch(sheet.thickness, table.pipe)
      shares = fitting_metals(sheet, catalogue).map(metal => metal.share(stretch))
      if table.outcome is :allowed(found) {
        is_table_of(found, shares, sheet.angles_on(table.pipe)) and is_on_target(found, shares)
      }
    }
  }

  claim if succeeds {
    result.advice == stretch_limit.advice(sheet.thickness, sheet.limit, sheet.pipes)
  }

  claim if succeeds { result.layouts.size == sheet.parts.size }
  claim if succeeds {
    every at, part in sheet.parts {
      if result.layouts.get(at) is some(:laid_out(pattern)) {
        layout.is_pattern_of(pattern, part, result.tables)
      }
    }
  }

  claim if succeeds { result.sizings.size == sheet.curves.size }
  claim if succeeds {
    every at, curve in sheet.curves {
      result.sizings.get(at) is some(found)
        and sizing.is_sizing_of(found, curve, sheet, fitting_metals(sheet, catalogue))
    }
  }

  fitting = fit.fit_tests(sheet, catalogue)
  tables = sheet.pipes.map(pipe => {
    PipeTable { pipe, outcome: pipe_table.outcome(fitting, sheet, pipe, sheet.angles_on(pipe)) }
  })

  Plan {
    fitting: metals.count(fitting),
    tables: tables,
    advice: stretch_limit.advice(sheet.thickness, sheet.limit, sheet.pipes),
    layouts: sheet.parts.map(part => layout.make(part, tables)),
    sizings: sheet.curves.map(curve => sizing.make(curve, sheet, fitting)),
  }
}

// Curves change nothing else in a plan.
pub proof fn curves_stand_apart(sheet: Batch, catalogue: [Family]) {
  claim if make(sheet, catalogue) returns curved {
    if make(Batch { ..sheet, curves: [] }, catalogue) returns bare {
      identical(curved, Plan { ..bare, sizings: curved.sizings })
    }
  }
}
