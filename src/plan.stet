// Works out all that a batch asks for: fits its tests, makes each pipe's table, lays out the parts
// from those tables' rows, and finds a pipe for each curve.
import ./agreement { Disagreement }
import ./batch { Batch }
import ./fit { explains_all, fitting_metals, is_borne_out }
import ./layout { Layout }
import ./metals { Family, members_of }
import ./pipe_table { PipeTable, is_on_target, is_table_of, is_unsettled }
import ./sizing { Sizing }
import ./stretch_limit { is_least_diameter, is_smallest_allowed, overstretches }
import ./units { Length, Millimetres }

// What to use in place of a refused pipe.
pub type Advice =
  | use_pipe(Length)        // the smallest of the user's pipes that's within the limit
  | too_springy(Length)     // that pipe, if it can't make any of its angles
  | find_pipe(Millimetres)  // none is within the limit, and this is the least diameter that is

// `layouts` has one for each of the batch's parts, and `sizings` one for each of its curves.
pub data Plan {
  fitting: Size,
  tables: List<PipeTable>,
  advice: Advice,
  layouts: List<Layout>,
  sizings: List<Sizing>,
}

pub fn Plan.has_rows(self) -> Bool {
  @tables.any(table => table.outcome is :allowed(found) and not found.rows.is_empty())
}

spec fn is_advice_for(given: Advice, sheet: Batch, tables: [PipeTable]) -> Bool {
  match given {
    :use_pipe(pipe) | :too_springy(pipe) => {
      has_no_rows = any table in tables {
        table.pipe == pipe and table.outcome is :allowed(found) and found.rows.size == 0
      }

      is_smallest_allowed(sheet.thickness, sheet.limit, sheet.pipes, pipe)
        and (given is :too_springy(_)) == has_no_rows
    }
    :find_pipe(least) => is_least_diameter(sheet.thickness, sheet.limit, least)
      and every pipe in sheet.pipes { overstretches(sheet.thickness, sheet.limit, pipe) }
  }
}

fn advice(sheet: Batch, tables: [PipeTable]) -> Advice {
  claim is_advice_for(result, sheet, tables)

  pipe = stretch_limit.smallest_allowed(sheet.thickness, sheet.limit, sheet.pipes)
    else return :find_pipe(stretch_limit.least_diameter(sheet.thickness, sheet.limit))
  is_useless = tables.any(table => {
    table.pipe == pipe and table.outcome is :allowed(found) and found.rows.is_empty()
  })

  if is_useless { :too_springy(pipe) } else { :use_pipe(pipe) }
}

// Fails with a Disagreement if no metal in the catalogue explains all the tests.
pub fn make(sheet: Batch, catalogue: [Family]) -> Plan {
  claim succeeds == any metal in members_of(catalogue) { explains_all(metal, sheet) }
  claim if fails Disagreement(found) { is_borne_out(found, sheet, catalogue) }
  claim if succeeds { result.fitting == fitting_metals(sheet, catalogue).size }
  claim if succeeds { result.tables.map(table => table.pipe) == sheet.pipes }
  claim if succeeds {
    every table in result.tables {
      (table.outcome is :refused) == overstretches(sheet.thickness, sheet.limit, table.pipe)
    }
  }

  // Each table is made from all the metals that explain every test, and from no others.
  claim if succeeds {
    every table in result.tables {
      stretch = units.surface_stretch(sheet.thickness, table.pipe)
      shares = fitting_metals(sheet, catalogue).map(metal => metal.share(stretch))
      if table.outcome is :allowed(found) {
        is_table_of(found, shares, sheet.angles_on(table.pipe))
          and is_on_target(found, shares)
          and found.needs_a_test == is_unsettled(found, shares, sheet, table.pipe)
      }
    }
  }

  claim if succeeds { is_advice_for(result.advice, sheet, result.tables) }

  claim if succeeds { result.layouts.size == sheet.parts.size }
  claim if succeeds {
    every at, part in sheet.parts {
      if result.layouts.get(at) is some(:laid_out(pattern)) {
        layout.is_pattern_of(pattern, part, result.tables)
      }
    }
  }

  claim if succeeds { result.sizings.size == sheet.curves.size }
  claim if succeeds {
    every at, curve in sheet.curves {
      result.sizings.get(at) is some(found)
        and sizing.is_sizing_of(found, curve, sheet, fitting_metals(sheet, catalogue))
    }
  }

  fitting = fit.fit_tests(sheet, catalogue)
  tables = sheet.pipes.map(pipe => {
    PipeTable { pipe, outcome: pipe_table.outcome(fitting, sheet, pipe, sheet.angles_on(pipe)) }
  })

  Plan {
    fitting: metals.count(fitting),
    tables,
    advice: advice(sheet, tables),
    layouts: sheet.parts.map(part => layout.make(part, tables)),
    sizings: sheet.curves.map(curve => sizing.make(curve, sheet, fitting)),
  }
}

// Curves change nothing else in a plan.
pub proof fn curves_stand_apart(sheet: Batch, catalogue: [Family]) {
  claim if make(sheet, catalogue) returns curved {
    if make(Batch { ..sheet, curves: [] }, catalogue) returns bare {
      identical(curved, Plan { ..bare, sizings: curved.sizings })
    }
  }
}
